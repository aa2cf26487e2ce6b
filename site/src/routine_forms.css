.schedule { display: grid; grid-template-columns: repeat(3, minmax(0, 1fr)); align-items: start; gap: 1rem }
.interval { display: grid; grid-template-columns: repeat(2, minmax(0, 1fr)); align-items: end; gap: .5rem }

/* Stet puts a refusal after the select. */
.interval > :global(select ~ *) { grid-column: 1 / -1 }

@media (max-width: 44rem) {
  .schedule { grid-template-columns: minmax(0, 1fr) }
}
