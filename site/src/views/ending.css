.ending { display: grid; justify-items: center; gap: 0.5rem; margin-bottom: 0.5rem; padding-bottom: 1.3rem; text-align: center }
.view { width: 100%; height: 6.2rem; overflow: hidden; border-radius: 6px }
.cat { position: relative; width: 8.5rem; margin-top: -6rem }
h2 { font-size: 2.1rem; line-height: 1.1 }
dl { display: flex; flex-wrap: wrap; justify-content: center; gap: 0.5rem 2.5rem; margin: 0.3rem 0 }
dt { color: var(--faint-ink); font-size: 0.8rem }
dd { margin: 0; color: var(--madder); font: 700 1.7rem/1.1 var(--font-heading) }
.row { justify-content: center; margin-top: 0.4rem }
