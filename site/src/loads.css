.loads { display: grid; gap: 1.1rem; margin: 0; padding: 0 }
li { display: grid; gap: .3rem; margin: 0 }
li .row { --gap: .4rem; align-items: baseline; margin: 0 }
strong { overflow-wrap: anywhere }
.parts { font-size: .85rem }
.bar { display: flex; height: .8rem; overflow: hidden; border-radius: 1rem; background: var(--muted) }
i { background: var(--place); print-color-adjust: exact }

i.suggested {
  background: repeating-linear-gradient(135deg, var(--input) 0 2px, var(--card) 2px 5px);
}

.legend { --gap: .25rem 1rem; font-size: .85rem }
.legend span { display: inline-flex; align-items: center; gap: .35rem }
.legend i { width: .8rem; height: .8rem; border-radius: 3px }
