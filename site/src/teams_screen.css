.team { align-content: start }
.team > * { margin: 0 }
h2 { font: 600 1.25rem var(--font-heading); overflow-wrap: anywhere }
