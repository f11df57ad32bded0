@import "stet/look";

/* Slate on warm paper leaves the bright colors to the geologic ages. */
@palette { color: #1f4e79; gray: warm }

:root {
  --font-heading: "Iowan Old Style", Charter, Georgia, "Liberation Serif", serif;
  --at-lab: #d97706;
}

.form-card { max-width: 34rem }
.cards { display: grid; grid-template-columns: repeat(auto-fill, minmax(min(21rem, 100%), 1fr)); gap: 1rem }

.sign-in { width: 100%; max-width: 24rem; margin-inline: auto }
.signed-out { visibility: hidden }
.sign-in-again { width: 26rem; border: 0; background: none; box-shadow: none }
.sign-in-again[open] { display: grid; gap: 1rem }
.sign-in-again > .row { order: -1 }
.sign-in-again::backdrop { background: var(--background) }
fieldset[name=code] { display: contents }

/* The ages' colors are the same in dark mode, so the text on them is always dark. */
.age-0 { --age: #f7e07a }
.age-1 { --age: #f5b277 }
.age-2 { --age: #a9d18e }
.age-3 { --age: #8ecae6 }
.age-4 { --age: #d9b3e6 }
.age-5 { --age: #f2a7a7 }
.age-6 { --age: #86d5c3 }
.age-7 { --age: #cfc2a3 }
.age-chip { padding: .1em .55em; border-radius: .35em; background: var(--age); color: #1c1917; font-weight: 500 }

/* A message about the age that's being typed goes under its buttons. */
.adding .field-error { order: 1; flex-basis: 100%; color: var(--destructive) }
