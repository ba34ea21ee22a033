ul { display: flex; flex-wrap: wrap; justify-content: center; gap: 0.5rem; margin: 0.8rem 0 0; padding: 0; list-style: none }

li {
  display: flex;
  flex: 1 1 max(8rem, 30%);
  flex-direction: column;
  max-width: 14rem;
  padding: 0.5rem;
  border-radius: 8px;
  background: var(--linen);
  font-size: 0.85rem;
  line-height: 1.3;
  text-align: center;
}

q { margin-top: auto; padding-top: 0.3rem; font: italic 0.95rem/1.2 var(--font-heading) }
small { color: var(--faint-ink) }
footer { align-items: center }
footer p { flex: 1 1 12rem }

/* The garment as it left fades away, to show it as it came back. */
.aging { position: relative; height: 7.5rem }
.aging div { position: absolute; inset: 0 }
.as-lent { opacity: 0; animation: age 1.4s 0.5s backwards }

@keyframes age {
  from { opacity: 1 }
}
