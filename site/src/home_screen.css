header { column-gap: 1rem }
input { max-width: 20rem }

.well { position: relative; display: flex; flex-direction: column; gap: .75rem }
.well > * { margin: 0 }
.well:hover { border-color: var(--primary) }
h2 { font: 600 1.25rem var(--font-heading); margin: 0; overflow-wrap: anywhere }
h2 a { color: inherit; text-decoration: none }
/* The link covers the whole card. */
h2 a::after { content: ""; position: absolute; inset: 0 }

ul { display: grid; gap: .75rem; padding: 0; list-style: none; font-size: .85rem }
li { display: flex; flex-wrap: wrap; gap: .25rem .5rem; justify-content: space-between; margin: 0 }
.well > .badges { margin-top: auto }
