.almanac { display: grid; grid-template-columns: repeat(auto-fill, minmax(min(17rem, 100%), 1fr)); gap: 0.7rem }
.vignette { height: 7rem; margin-bottom: 0.6rem; overflow: hidden; border-radius: 6px }
p { font-size: 0.88rem }
strong { color: var(--madder) }
ul { margin: 0.5rem 0 0; padding: 0; list-style: none }
li { display: flex; align-items: center; gap: 0.5rem; padding-block: 0.3rem; border-top: 1px dashed var(--stitch) }
.order { flex: 1 }
