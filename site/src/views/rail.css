.rail { display: flex; flex-direction: column; gap: 0.5rem }

ul {
  display: grid;
  flex: 1 1 0;
  grid-template-columns: repeat(auto-fill, minmax(5.4rem, 1fr));
  align-content: start;
  gap: 0.3rem;
  min-height: 0;
  margin: 0;
  padding: 3px;
  overflow: auto;
  list-style: none;
}

.hanger {
  position: relative;
  display: grid;
  justify-items: center;
  gap: 0;
  width: 100%;
  padding: 0.3rem 0.1rem;
  border: 2px solid transparent;
  border-radius: 8px;
  font-size: 0.8rem;
  line-height: 1.25;
  text-align: center;
  animation: arrive 0.4s;
}

.hanger:hover { background: var(--linen) }
.hanger[aria-pressed="true"] { border: 2px dashed var(--madder); background: var(--linen) }
.hanger small { color: var(--faint-ink); font-size: 0.75rem }
.thumb { width: 4.4rem; height: 3.3rem }
.holds { position: absolute; top: 0; right: 0; padding: 0.05rem 0.3rem; border-radius: 1rem; background: var(--brass); font-weight: 700 }
.away .thumb { opacity: 0.35 }

.stores { display: flex; flex-wrap: wrap; gap: 0.35rem }
.stores button { flex: 1 1 8rem }
.stores button[aria-pressed="true"] { background: var(--walnut); color: var(--paper) }

/* There's always room for one row, and for the top of the next, which shows that the list scrolls. */
@media (min-width: 1021px) {
  ul:has(li) { min-height: 8.75rem }
}

@media (max-width: 1020px) {
  ul { display: flex; flex: none }
  li { flex: 0 0 5.6rem }
}
