.needs {
  display: grid;
  grid-template-columns: repeat(auto-fill, minmax(min(100%, 21rem), 1fr));
  gap: 1rem;
  margin: 0;
  padding: 0;
}

li { margin: 0 }
.card { position: relative; align-content: start }
.card:hover { border-color: var(--primary) }
.card p { --gap: .25rem .6rem; margin-top: .3rem; font-size: .9rem }
h2 a { color: inherit; text-decoration: none }

/* The title's link covers its whole card. */
h2 a::after { content: ""; position: absolute; inset: 0 }

ol { display: grid; gap: .7rem; margin: 0; padding: 0 }
ol li { display: flex; align-items: center; gap: .75rem }
ol li div { display: grid; line-height: 1.3; overflow-wrap: anywhere }
.done { color: var(--muted-foreground) }
