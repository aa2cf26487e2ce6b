.heading-fields { display: grid; grid-template-columns: minmax(0, 1fr) 12rem; gap: 1rem }

/* These have no handle, and are indented by its width to line up with the rest. */
.finished-steps { margin-bottom: 0; padding: 0; list-style: none }
.finished-steps > li { margin: 0; padding-inline: calc(2.5rem + 1px) calc(.75rem + 1px) }

/* An empty list keeps room for a drop, and nothing can be dropped on this one. */
:global(.step-fields:not(:has(li))) { display: none }

.step {
  display: grid;
  flex: 1;
  grid-template-columns: auto minmax(0, 1fr) 6.5rem 10.5rem auto;
  align-items: start;
  gap: .5rem;
  min-width: 0;
  margin: 0;
  padding-block: .5rem;
}

/* Stet puts a question about the steps' order after the last control. */
.step > button ~ :global(*) { grid-column: 1 / -1 }

.step input, .step select, .step .input { width: 100% }
.what { overflow-wrap: anywhere }
.step .input { gap: 0 }
.step .input input { padding-inline-end: 0 }
.step .disc { width: 2rem; height: 2rem }

@media (max-width: 44rem) {
  .heading-fields { grid-template-columns: minmax(0, 1fr) }
  .step { grid-template-columns: 6rem minmax(0, 1fr) auto }
  .disc { display: none }
  .what { grid-column: 1 / -1 }
}
