.notes { max-width: 46rem; white-space: pre-line; overflow-wrap: anywhere }
.timeline { margin: 0; list-style: none }

.timeline > li {
  position: relative;
  display: grid;
  grid-template-columns: auto minmax(0, 1fr) auto;
  align-items: start;
  gap: .5rem 1rem;
  margin: 0;
}

.timeline > li:not(:last-child) { padding-bottom: 1.75rem }

/* The line from each step to the next */
.timeline > li:not(:last-child)::before {
  content: "";
  position: absolute;
  inset-block: 2.5rem .25rem;
  inset-inline-start: calc(1.125rem - 1px);
  border-inline-start: 2px solid var(--border);
}

.about { display: grid; gap: .3rem; overflow-wrap: anywhere }
.about > * { margin: 0 }
h2 { font: 600 1.05rem/1.4 var(--font-sans) }
.facts { --gap: .3rem .75rem; font-size: .9rem }
.holder { max-width: 100%; white-space: normal }
.about .note { justify-self: start; margin-top: .25rem }

@media (max-width: 40rem) {
  .timeline > li { grid-template-columns: auto minmax(0, 1fr) }
  .timeline :global(.step-buttons) { grid-column: 2 }
}
