h2 { outline: none }
h3 { color: var(--madder) }
.lessons { display: grid; grid-template-columns: repeat(auto-fit, minmax(15rem, 1fr)); gap: 0.9rem 1.6rem; margin-block: 1rem; font-size: 0.92rem }
.lessons > :global(:last-child) { grid-column: 1 / -1 }
