.total, .since { font-size: 0.9rem }
.total strong { color: var(--madder); font-family: var(--font-heading); font-size: 1.3rem }
small { display: block; color: var(--faint-ink); font-size: 0.75rem }

.lives { line-height: 1.2 }
.lives svg { display: inline-block; width: 1.35rem; margin-right: 0.2rem; fill: #e2d5b9; fill-rule: evenodd; transition: fill 0.5s }
.lives .lived { fill: var(--ink) }
.all-nine .lived { fill: #cf9412 }

ol { flex: 1 1 auto; min-height: 0; margin: 0; padding: 0; overflow: auto; list-style: none }

li {
  position: relative;
  display: grid;
  grid-template-columns: 3.8rem 1fr auto;
  align-items: center;
  gap: 0.5rem;
  padding-block: 0.3rem;
  font-size: 0.85rem;
  line-height: 1.25;
}

/* A thread runs up to the garment above, if that was one of its parents. */
.descended::before { position: absolute; top: -7px; left: 1.85rem; height: 14px; border-left: 2px dotted var(--madder); content: "" }

.thumb { height: 2.9rem }
.veil { fill: var(--paper); opacity: 0.78 }
.share { color: var(--moss); font-weight: 700 }
