.bolts { display: flex; flex-wrap: wrap; justify-content: center; gap: 0.2rem; margin-top: 0.8rem }
.bolts button { display: grid; gap: 0; width: 7.6rem; padding: 0.3rem; border-radius: 8px; font-size: 0.85rem; text-align: center }
.bolts span { width: 7rem }
.bolts button:hover:enabled { background: var(--linen) }
.bolts button:disabled { opacity: 0.45 }
