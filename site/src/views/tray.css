.tray { display: grid; grid-template-columns: repeat(auto-fit, minmax(2.9rem, 1fr)); gap: 0.3rem }

button {
  position: relative;
  display: grid;
  grid-template-rows: 30px 1.55rem;
  place-items: center;
  justify-content: center;
  gap: 0;
  padding: 0.15rem 0.1rem 0.1rem;
  border-radius: 6px;
  background: #ffffff14;
  color: var(--paper);
  font-size: 0.72rem;
  line-height: 1;
  text-align: center;
  white-space: normal;
}

button:hover:not([aria-disabled="true"]) { background: #ffffff2b }
button:enabled[aria-pressed="true"] { background: var(--paper); color: var(--ink) }
button[aria-disabled="true"] { opacity: 0.35 }
svg { width: auto; fill: currentColor }

.wanted {
  position: absolute;
  top: -5px;
  right: -3px;
  width: 1.1rem;
  border-radius: 50%;
  background: var(--brass);
  color: var(--ink);
  line-height: 1.1rem;
}
