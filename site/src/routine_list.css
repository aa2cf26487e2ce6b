.about { display: grid; gap: .15rem }
.about > * { margin: 0 }
h2 { font: 600 1.05rem/1.4 var(--font-sans) }
p { font-size: .9rem }
.buttons { flex: none }
.held-up { overflow-wrap: anywhere }
