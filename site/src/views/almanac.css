.almanac { display: grid; grid-template-columns: repeat(auto-fill, minmax(min(17rem, 100%), 1fr)); gap: 0.7rem }
.vignette { height: calc(5rem - var(--squeeze) * 0.5); min-height: 2.5rem; margin-bottom: 0.6rem; overflow: hidden; border-radius: 6px }
p { font-size: 0.88rem }
strong { color: var(--madder) }
ul { margin: 0.5rem 0 0; padding: 0; list-style: none }
li { display: flex; flex-wrap: wrap; align-items: center; gap: 0 0.5rem; padding-block: 0.25rem; border-top: 1px dashed var(--stitch); line-height: 1.25 }
.wish { flex: 1 }
.notes { display: flex; flex-basis: 100%; flex-wrap: wrap; gap: 0 0.5rem; padding-left: 1.4rem; font-size: 0.75rem }
.habit { color: var(--faint-ink) }
.ordered { padding-inline: 0.25rem; border-radius: 4px; background: var(--brass) }
