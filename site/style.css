@import "stet/look";

@palette { color: #2f6b5e; gray: warm }

:root {
  --font-heading: "Iowan Old Style", "Palatino Linotype", Charter, Georgia, serif;
  --font-size: 16px;
  --radius: 12px;
}

/* Showing up is the color of brick, and arranging from afar is the color of sky, on every screen. */
.in_person { --place: light-dark(#a8481f, #f2a57f) }
.anywhere { --place: light-dark(#1f6398, #8cc4f0) }

.disc {
  display: grid;
  flex: none;
  place-items: center;
  width: 2.25rem;
  height: 2.25rem;
  border-radius: 50%;
  background: color-mix(in srgb, var(--place) 14%, var(--card));
  color: var(--place);
}

.disc.next { background: var(--place); color: var(--card) }
.disc.done { --place: var(--muted-foreground) }

.account-link { margin-inline-start: auto; color: inherit; text-decoration: none }

/* Signing in */
.sign-in { width: 100%; max-width: 24rem; margin-inline: auto }
.signed-out { visibility: hidden }
.sign-in-again { width: 26rem; border: 0; background: none; box-shadow: none }
.sign-in-again[open] { display: grid; gap: 1rem }
.sign-in-again > .row { order: -1 }
.sign-in-again::backdrop { background: var(--background) }
fieldset[name=code] { display: contents }

/* A screen with one thing to do */
.lone { width: 100%; max-width: 34rem; margin-inline: auto }

.invite-link { flex: 1 1 16rem }

/* A card that asks for attention */
.highlight { border-color: var(--primary); box-shadow: 0 0 0 3px color-mix(in srgb, var(--primary) 12%, transparent) }

.terms { color: var(--place); font-weight: 500; white-space: nowrap }

/* A suggestion is drawn as an outline, since it's nobody's duty yet. */
.badge.tentative { border: 1px dashed var(--muted-foreground); background: none }

/* What someone wrote on finishing a step */
.note {
  margin: 0;
  padding: .5rem .75rem;
  border: 0;
  border-radius: calc(var(--radius) / 1.5);
  background: var(--muted);
  color: var(--foreground);
  font-size: .95rem;
  white-space: pre-line;
}

h1, h2, h3, .note { overflow-wrap: anywhere }

.plan { width: 100%; max-width: 52rem; margin-inline: auto }

/* Lists of people. The buttons take a line of their own sooner than squeeze a name. */
.list > li { align-items: center; column-gap: .75rem }
.list > li > div { overflow-wrap: anywhere }
.list > li:has(button) > div { flex-basis: 14rem }
.siblings .controls { flex: none; margin-inline-start: auto }
.answers { flex: 0 1 auto; flex-wrap: wrap; max-width: 100% }

.name-form { max-width: 32rem }
.name-form > button { align-self: end }
.name-form > div { flex: 1 }
