section { display: grid; gap: .75rem }
section > * { margin: 0 }
hgroup p { margin: 0; font-size: .95rem }
ul { display: grid; gap: .75rem; margin: 0; padding: 0 }

li {
  display: grid;
  grid-template-columns: auto minmax(0, 1fr) auto;
  align-items: start;
  gap: .75rem 1rem;
  margin: 0;
}

li.tentative { border: 1px dashed var(--input); background: none; box-shadow: none }
.about { display: grid; gap: .3rem; overflow-wrap: anywhere }
.about > * { margin: 0 }
.about .muted { --gap: .25rem .75rem; font-size: .9rem }
.about .note { margin-top: .25rem }
.need { color: inherit }
h3 { font: 600 1.05rem/1.4 var(--font-sans) }

@media (max-width: 40rem) {
  li { grid-template-columns: auto minmax(0, 1fr) }
  li :global(.step-buttons) { grid-column: 2 }
}
