.share { display: grid; grid-template-columns: minmax(0, 1fr) 22rem; align-items: start; gap: 2rem }
.errands { display: grid; gap: 2rem }
.errands > * { margin: 0 }

@media (max-width: 64rem) {
  .share { grid-template-columns: minmax(0, 1fr) }
}
