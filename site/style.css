@import "stet/look";

/* The build works out the page's colors from this one. `stet doc PAGE-PARTS.look` has the other settings, and the classes. */
@palette { color: #2f6b4f; gray: warm }

:root {
  --radius: .65rem;
  --font-heading: "Iowan Old Style", "Palatino Linotype", Charter, Georgia, serif;
  --tint: color-mix(in oklab, var(--primary) 9%, var(--card));
}

.sign-in { width: 100%; max-width: 24rem; margin-inline: auto }
.sign-in button { width: 100% }
.signed-out { visibility: hidden }
.sign-in-again { width: 26rem; border: 0; background: none; box-shadow: none }
.sign-in-again[open] { display: grid; gap: 1rem }
.sign-in-again > .row { order: -1 }
.sign-in-again::backdrop { background: var(--background) }
fieldset[name=code] { display: contents }

h1, h2, h3 { overflow-wrap: anywhere }
.narrow > form { max-width: none }

.name-tag { display: inline-flex; align-items: center; gap: .6rem; min-width: 0 }
/* A table's column is then as wide as its longest word, up to a width that any 20 letters fit in. */
.name-tag .name { font-weight: 500; white-space: normal; overflow-wrap: break-word; word-break: keep-all; min-width: 0; max-width: 20em }

/* Addresses give way instead, in every table, so that a row's buttons stay in view. */
td.address { white-space: normal; overflow-wrap: anywhere }

.about { white-space: pre-line; overflow-wrap: anywhere }

.dead-end { width: min(28rem, 100% - 2rem); margin: 20dvh auto; text-align: center }
.dead-end h1 { font-size: 1.35rem }
