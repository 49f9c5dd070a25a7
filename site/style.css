@import "stet/look";

/* Reed green on warm paper, with the headings of a field guide. */
@palette { color: #2f6b4a; gray: warm }

:root {
  --font-heading: "Iowan Old Style", "Palatino Linotype", Charter, Georgia, serif;
  --counted: var(--primary-text);
  --window: light-dark(#f2b53c47, #f2b53c33);
  --raw: light-dark(#c4bcae, #6b655b);
}

h1, h2, h3 { overflow-wrap: anywhere }
.brand { font-family: var(--font-heading) }
.account-link { display: flex; align-items: center; gap: .5rem; color: inherit; text-decoration: none }

.narrow > form { max-width: none }
.with-aside { display: grid; grid-template-columns: minmax(0, 1fr); gap: 2rem; align-items: start }
@media (min-width: 56rem) { .with-aside { grid-template-columns: minmax(0, 1fr) 23rem } }

/* The buttons that drafts.Autosave draws. */
form :not(.row, footer) > button + button:not([role=option]) { margin-inline-start: .5rem }

.sign-in { width: 100%; max-width: 24rem; margin-inline: auto }
.signed-out { visibility: hidden }
.sign-in-again { width: 26rem; border: 0; background: none; box-shadow: none }
.sign-in-again[open] { display: grid; gap: 1rem }
.sign-in-again > .row { order: -1 }
.sign-in-again::backdrop { background: var(--background) }
fieldset[name=code] { display: contents }
