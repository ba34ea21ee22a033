.label { display: flex; flex-direction: column; gap: 0.3rem }

dl { display: flex; justify-content: space-around; margin: 0; text-align: center }
dt { color: var(--faint-ink); font-size: 0.75rem }
dd { margin: 0; font: 700 1.4rem/1.1 var(--font-heading) }

.pots { display: flex; align-items: center; gap: 0.35rem; margin-bottom: 0.3rem; padding: 0.4rem 0 0.7rem; border-bottom: 1px dashed var(--stitch) }
.pots span { flex: 1; font-size: 0.85rem }
.pots button { display: flex; font-size: 1.7rem; transition: scale 0.15s }
.pots button:hover:not([aria-disabled="true"]) { scale: 1.15 }
.pots button[aria-disabled="true"] { opacity: 0.3 }
.pots button :global(svg) { border-radius: 50% }

/* Beside the table, a long story scrolls and doesn't stretch the workshop. */
@media (min-width: 1021px) {
  .label { contain: size }
}
