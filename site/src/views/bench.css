.bench {
  display: flex;
  flex-direction: column;
  gap: 0.45rem;
  outline-color: #ffffff2e;
  background:
    radial-gradient(ellipse at 50% 52%, #ffe9b824, transparent 65%),
    repeating-linear-gradient(#0000 0 71px, #0003 71px 72px),
    var(--walnut);
  color: var(--paper);
}

header { display: flex; flex-wrap: wrap; align-items: center; justify-content: space-between; gap: 0 0.8rem }
header p { flex-basis: 100%; color: var(--brass); font-size: 0.85rem }
.legend { display: flex; flex-wrap: wrap; gap: 0 0.5rem; margin: 0; padding: 0; list-style: none; font-size: 0.72rem }
.legend li { display: flex; align-items: center; gap: 0.2rem; color: #e4d5b8 }
.legend :global(svg) { font-size: 1.1rem }

.bench :global(.stage) { display: flex; flex: 1; align-items: center; justify-content: center; overflow: hidden }
.bench :global(.exhibit) { width: 100%; height: var(--cloth-height) }
.bench :global([role="status"]) { color: #e4d5b8; font-size: 0.85rem; text-align: center }
.bench :global(.row) { --gap: 0.35rem }
.bench :global(.row button:not(.primary)) { border-color: #ffffff30; background: #ffffff14; color: var(--paper) }
.bench :global(.row button[aria-pressed="true"]) { background: var(--paper); color: var(--ink) }
.bench :global(button:focus-visible) { outline-color: var(--brass) }

/* This is as wide as its longest label, so that Unpick doesn't slide under a double click. */
.bench :global(.row .primary) { min-width: 8.5rem }

@media (min-width: 1021px) {
  /* A picture takes the height that the words leave, so that the buttons stay in view. */
  .bench :global(.stage) { position: relative }
  .bench :global(.exhibit) { position: absolute; height: min(100%, var(--cloth-height)) }

  /* A second line grows up into the cloth's margin, so that nothing moves under the pointer. */
  .bench :global(#table-status) { display: grid; align-content: end; height: 1.25rem; line-height: 1.15 }
}

@media (max-width: 480px) {
  .bench :global(.row button) { flex: 1 1 auto }
}
