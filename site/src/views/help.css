h2 { outline: none }
h3 { color: var(--madder) }
.lessons { display: grid; grid-template-columns: repeat(auto-fit, minmax(min(17rem, 100%), 1fr)); gap: 0.9rem 1.6rem; margin-block: 1rem; font-size: 0.92rem }
