@import "stet/look";

@palette { color: #a8362b; gray: warm }

:root {
  --font-heading: "Iowan Old Style", "Palatino Linotype", Palatino, Georgia, "Liberation Serif", serif;
  --radius: 7px;
  --ink: #2f2219;
  --faint-ink: #6d5a48;
  --paper: #fdf8ec;
  --linen: #f0e5cd;
  --stitch: #cdb993;
  --walnut: #35261d;
  --madder: #a8362b;
  --brass: #f0c75e;
  --moss: #3f6b2f;
}

.page { --secondary: var(--linen); --muted: var(--linen); --accent: #e6d7b6; --border: #e2d5b9 }
.page { min-height: 100dvh; background: var(--linen); color: var(--ink) }
h1, h2, h3 { margin: 0; font-family: var(--font-heading); letter-spacing: 0 }
h2 { font-size: 1.25rem }
h3 { font-size: 1.05rem }
p { margin: 0 }
main { max-width: 86rem; margin: 0 auto; padding: 0.6rem 1rem 1.5rem }
dialog { background: var(--paper); color: var(--ink) }
dialog.roomy { width: min(46rem, 100vw - 1.5rem); max-width: none }
dialog.wide { width: min(54rem, 100vw - 1.5rem) }
dialog h2 { font-size: 1.5rem }

.panel {
  min-width: 0;
  padding: 0.8rem 0.9rem;
  border-radius: 10px;
  outline: 1px dashed var(--stitch);
  outline-offset: -5px;
  background: var(--paper);
  box-shadow: 0 1px 3px #35261d30;
}

@keyframes arrive {
  from { opacity: 0; translate: 0 -10px }
}

/* In a short window, the street and the cloth give up height, so that Cut stays in view. */
.page { --squeeze: 0px; --cloth-height: calc(16rem - var(--squeeze) * 0.7) }

@media (min-width: 1021px) {
  .page { --full-height: 51rem; --squeeze: clamp(0px, var(--full-height) - 100dvh, 10rem) }
  .page:has(main > .alert) { --full-height: 55rem }
}

@media (max-width: 1020px) {
  main { padding-inline: 0.5rem }
}

@media (prefers-reduced-motion: reduce) {
  * { animation: none !important; transition: none !important }
}
