.doorway { display: flex; flex-wrap: wrap-reverse; align-items: center; gap: 0.2rem 1.5rem; min-height: 2.6rem }
.doorway :global([role="tablist"]) { margin: 0 }
.room { margin: 0.3rem 0 0; padding: 0 }

.workshop {
  display: grid;
  grid-template-columns: 19.5rem 10.5rem minmax(0, 1fr) 18rem;
  gap: 0.7rem;
  min-height: calc(var(--cloth-height) + 13rem);
}

.workshop[hidden] { display: none }

@media (max-width: 1340px) {
  .workshop { grid-template-columns: 13.8rem 10.5rem minmax(0, 1fr) 18rem }
}

/* The orders go under the rail. */
@media (min-width: 1021px) and (max-width: 1250px) {
  .workshop { grid-template: 1fr 8.5rem / 13.8rem minmax(0, 1fr) 18rem; grid-auto-flow: column }
  .workshop > :global(:nth-child(n + 3)) { grid-row: span 2 }

  /* If those two need more height, the table doesn't follow them down, so that Cut stays in view. */
  .workshop > :global(.bench) { align-self: start; min-height: inherit }
}

@media (max-width: 1020px) {
  .workshop { grid-template-columns: minmax(0, 1fr) }
}
