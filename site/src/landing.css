.landing {
  display: grid;
  grid-template-columns: minmax(0, 34rem) minmax(0, 24rem);
  gap: 3rem 5rem;
  place-content: center;
  align-items: center;
  min-height: 100dvh;
  padding: 2rem 1.25rem;
}

.pitch { --gap: 1.25rem }
.pitch > .muted { font-size: 1.1rem }
.name { color: var(--primary-text); font-weight: 600 }
h1 { font-size: clamp(2rem, 4.5vw, 3rem); line-height: 1.1 }
figure { margin: 0 }
figcaption { color: var(--foreground); font: 600 1.15rem var(--font-heading) }
ol { display: grid; gap: .6rem; margin: 0; padding: 0 }
li { display: flex; align-items: center; gap: .75rem; margin: 0 }
small { text-align: end }

/* On a phone the form comes before the example, so that nobody has to hunt for it. */
@media (max-width: 56rem) {
  .landing { grid-template-columns: minmax(0, 28rem); gap: 1.25rem }
  .pitch { display: contents }
  figure { order: 1 }
}
