.orders { display: flex; flex-direction: column; gap: 0.5rem; padding-inline: 0.6rem }
h2, p { padding-inline: 0.3rem }
p { font-size: 0.85rem }
ul { display: grid; flex: 1 1 0; align-content: start; gap: 0.25rem; min-height: 0; margin: 0; padding: 3px; overflow: auto; list-style: none }

.slip {
  position: relative;
  display: grid;
  justify-content: start;
  gap: 0;
  width: 100%;
  padding: 0.2rem 0.25rem;
  border: 2px solid transparent;
  border-radius: 6px;
  background: var(--linen);
  font-size: 0.8rem;
  line-height: 1.25;
  text-align: start;
  white-space: normal;
}

.slip:hover { border-color: var(--stitch) }
.slip[aria-pressed="true"] { border: 2px dashed var(--ink); background: var(--brass) }
.slip :global(svg) { position: absolute; top: -4px; right: -4px }
small { color: inherit; font-size: 0.75rem; text-wrap: balance }

@media (max-width: 1020px) {
  .orders { flex-direction: row; align-items: center; padding-block: 0.5rem }
  ul { display: flex; min-width: 0 }
  li { flex: none }
  .slip { min-height: 2.75rem }
}
