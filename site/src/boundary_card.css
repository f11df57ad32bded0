.boundary { display: grid; gap: .85rem }
.boundary > * { margin: 0 }
h3, p { margin: 0 }
h3 { font: 400 1rem/1.8 var(--font-sans) }
.heading, .advice { display: flex; flex-wrap: wrap; gap: .5rem 1rem; align-items: center; justify-content: space-between }
.advice p { flex: 1 1 16rem; white-space: normal }
.range { font-variant-numeric: tabular-nums }
.range strong { font-size: 1.15rem }
.unseen { color: var(--muted-foreground) }
.status { white-space: normal }
.trust { flex-basis: 100% }
.pinned { display: flex; gap: .4rem; align-items: center }

.bar { display: flex; height: 2rem; border-radius: 1rem; overflow: hidden; background: var(--muted) }
.known { display: grid; min-width: 4rem; padding-inline: .6rem; place-items: center; background: var(--age); color: #1c1917; font-size: .8rem }
.inside { position: relative; flex: 1 }
svg { position: absolute; top: 32%; width: 100%; height: 36% }
path { stroke: var(--muted-foreground); vector-effect: non-scaling-stroke }
.mark { position: absolute; top: 50%; width: 1rem; height: 1rem; border-radius: 50%; translate: -50% -50% }
.suggested { border: 3px solid var(--primary); background: var(--card) }
.at-lab { border-radius: 2px; background: var(--at-lab) }
