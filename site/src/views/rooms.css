.doorway { display: flex; flex-wrap: wrap-reverse; align-items: center; gap: 0.2rem 1.5rem; min-height: 2.6rem }
.doorway :global([role="tablist"]) { margin: 0 }
.room { margin: 0.3rem 0 0; padding: 0 }

.workshop {
  display: grid;
  grid-template-columns: 19.5rem minmax(0, 1fr) 19.5rem;
  gap: 0.7rem;
  min-height: calc(var(--cloth-height) + 13rem);
}

.workshop[hidden] { display: none }

@media (max-width: 1220px) {
  .workshop { grid-template-columns: 13.8rem minmax(0, 1fr) 18rem }
}

@media (max-width: 1020px) {
  .workshop { grid-template-columns: minmax(0, 1fr) }
}
