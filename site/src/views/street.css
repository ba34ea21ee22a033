.street { --scene-height: calc(8.6rem - var(--squeeze) * 0.3); position: relative }

.backdrop {
  position: absolute;
  inset: 0 0 auto;
  height: var(--scene-height);
  overflow: hidden;
  border-radius: 10px;
  box-shadow: 0 1px 3px #35261d30;
}

ul {
  position: relative;
  display: flex;
  gap: 0.5rem;
  margin: 0;
  padding: 0 0.5rem 4px;
  overflow-x: auto;
  list-style: none;
}

li { position: relative; flex: 1 0 9.7rem; max-width: 12rem; margin-inline: auto; animation: arrive 0.6s }
.figure { height: calc(var(--scene-height) - 0.4rem); padding-top: 0.3rem; transition: translate 0.2s }

/* Orders are drawn over the scenery, since the workshop has no height to spare for them. */
li:has(.would-order) .figure { translate: -29% }
.ordered, .would-order { position: absolute; box-shadow: 0 1px 3px #35261d50; font-size: 0.72rem; line-height: 1.15 }

.ordered {
  top: calc(var(--scene-height) - 1.1rem);
  left: 50%;
  padding: 0.1rem 0.25rem;
  border-radius: 4px;
  background: var(--brass);
  white-space: nowrap;
  translate: -50%;
}

.would-order {
  inset: calc(var(--scene-height) - 1.5rem) 0 auto 42%;
  padding: 0.3rem 0.25rem;
  border-radius: 8px 8px 8px 0;
  background: var(--paper);
  translate: 0 -100%;
}

.ticket {
  display: grid;
  padding: 0.4rem 0.5rem 0.45rem;
  border-radius: 8px;
  background: var(--paper);
  box-shadow: 0 1px 3px #35261d50;
  font-size: 0.82rem;
  line-height: 1.3;
  text-align: center;
}

strong { font-family: var(--font-heading); font-size: 1.02rem }
small { margin-bottom: 0.25rem; color: var(--faint-ink); font-size: 0.75rem }

.answer {
  display: flex;
  align-items: center;
  justify-content: center;
  gap: 0.4rem;
  height: 1.9rem;
  min-height: 0;
  font-size: inherit;
  white-space: nowrap;
}

button.answer { flex-direction: column; gap: 0; padding-block: 0; line-height: 1.05 }
.extras { font-size: 0.68rem; font-weight: 700 }
.link { font-size: inherit }
.complaint { color: var(--faint-ink); font-style: italic }
.receipt { gap: 0; border-radius: var(--radius); background: #e3ecd2; animation: arrive 0.3s }
.paid { flex: 1; color: var(--moss); font-weight: 700 }
.take-back { height: 100%; min-height: 0; padding: 0 0.3rem; border: 1px solid var(--stitch); font-size: 0.75rem }

@media (max-width: 1120px) {
  .ordered { font-size: 0.66rem }
}
