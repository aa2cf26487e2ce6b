.step { display: grid; justify-items: start; padding-block: .4rem }
.step a { color: inherit; font-weight: 600; text-decoration: none }
.step a:hover { text-decoration: underline }
.step small { --gap: 0 .75rem; font-weight: 400 }
.chosen small { font-size: .8rem }
.standing { display: inline-grid; padding: .2rem .5rem; line-height: 1.2 }

.chosen {
  border-radius: calc(var(--radius) / 1.5);
  background: color-mix(in srgb, var(--primary) 14%, transparent);
  color: var(--primary-text);
}

/* Left to itself, the table gives all its spare room to the last column, and less padding. */
:global(.turns th:not(:first-child)) { width: auto }
:global(.turns :is(th, td):not(:first-child)) { padding-inline-end: 0 }
