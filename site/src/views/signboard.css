header {
  display: flex;
  flex-wrap: wrap;
  align-items: center;
  justify-content: space-between;
  gap: 0.5rem 1rem;
  padding: 0.5rem max(1rem, 50% - 42rem);
  background: var(--walnut);
  color: #e4d5b8;
  font-size: 0.85rem;
}

h1 { color: var(--paper); font-size: 1.45rem; white-space: nowrap }
em { color: var(--brass); font-weight: 400 }
strong { color: var(--paper); font-family: var(--font-heading); font-size: 1.1rem }
b { color: var(--brass); white-space: nowrap }
#purse { color: var(--brass) }

.date { flex: 1 1 16rem; max-width: 28rem }
.seasons { display: flex; gap: 3px }
.seasons span { flex: 1; height: 5px; border-radius: 3px; transition: opacity 0.6s }
.pip-winter { background: #c5d8ee }
.pip-spring { background: #a2cd8c }
.pip-summer { background: #f5d45a }
.pip-autumn { background: #e0823b }
.to-come { opacity: 0.25 }

.savings { min-width: 8rem }
progress { display: block; width: 100%; height: 5px; background: #ffffff26 }
progress::-webkit-progress-bar { background: none }
progress::-webkit-progress-value { background: var(--brass); transition: width 0.5s }
progress::-moz-progress-bar { background: var(--brass) }

.buttons { display: flex; gap: 0.4rem }
.quiet { border-color: #ffffff30; background: none; color: var(--paper) }
.quiet:hover:enabled { background: #ffffff1c }
.onward { min-width: 8.6rem; border-color: transparent; background: var(--brass); color: var(--ink); font-weight: 700 }
.onward:hover { background: #f8d880 }
button:focus-visible { outline-color: var(--paper) }

@media (max-width: 700px) {
  header { column-gap: 0.5rem }
  h1 { font-size: 1.25rem }
  .date, .buttons { order: 1; flex: 1 1 100%; max-width: none }
  .onward { flex: 1 }
}
