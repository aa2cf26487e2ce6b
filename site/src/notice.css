.notice { border-color: var(--warning); border-inline-start-width: 4px }
h2 { font: 600 1.05rem/1.4 var(--font-sans) }
dl { display: grid; grid-template-columns: minmax(0, 1fr); gap: .75rem; margin: 0 }
dl > div { display: block }
dt { font-size: .9rem; font-weight: 600 }
dd { display: grid; grid-template-columns: 2.75rem minmax(0, 1fr); margin: 0 }
.value { white-space: pre-line; overflow-wrap: anywhere }
