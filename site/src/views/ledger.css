section { --background: var(--paper); max-width: 54rem; margin-inline: auto; padding: 1rem 1.4rem }
.spent { color: var(--madder) }
