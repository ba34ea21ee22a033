.bolt { display: grid; grid-template-columns: repeat(auto-fit, minmax(min(18rem, 100%), 1fr)); gap: 1rem 2rem; padding: 1rem 1.2rem }
.bolt > div { display: flex; flex-direction: column; gap: 0.35rem; min-width: 0 }
.story { max-height: 22rem }

svg { width: 100%; border-radius: 8px; background: var(--walnut) }
.piece { fill: #fff; fill-opacity: 0; cursor: pointer }
.piece:hover { fill-opacity: 0.2 }
.cut { fill: none; stroke: #20140c; stroke-width: 0.7; stroke-linecap: round; pointer-events: none }
.shown { stroke: #fff; stroke-width: 1.3 }

/* A narrow row loses the end of its note, and keeps the garment's number. */
.name { flex: 1 0 auto; margin-right: 0.3rem }
.part { min-width: 0; overflow: hidden; font-size: 0.8rem; text-overflow: ellipsis; white-space: nowrap }
