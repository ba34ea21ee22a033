.advice { display: flex; flex: 1 1 24rem; align-items: center; gap: 0.6rem }
span { flex: none; width: 3.2rem }
p { font: italic 1.06rem/1.15 var(--font-heading) }

@media (max-width: 700px) {
  .advice { min-height: 4rem }
}
