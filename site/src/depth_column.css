figure { position: sticky; top: 4.5rem; max-width: 26rem; display: grid; gap: .75rem; margin: 0; padding: .75rem }
svg { display: block; width: 100% }
text { dominant-baseline: central; fill: var(--foreground); font-size: 13px }
.tick { text-anchor: end; fill: var(--muted-foreground); font-size: 11px }
.is-next { fill: var(--primary-text); font-weight: 700 }
.rule, .stored { stroke: var(--muted-foreground); opacity: .55 }

.undated { fill: var(--muted) }
/* The stroke keeps an age that rests on one sample visible. */
.band { fill: var(--age); stroke: var(--age); stroke-width: 2 }
.wedge { fill: var(--age); opacity: .4 }
.diagonal { stroke: var(--foreground); stroke-dasharray: 3 3; opacity: .6 }

.is-ordered, .is-started { --fill: var(--at-lab); --edge: var(--at-lab) }
.is-dated { --fill: var(--age); --edge: var(--foreground) }
.is-no_age, .is-caved, .is-reworked { --fill: var(--card); --edge: var(--muted-foreground) }
.is-conflict { --fill: var(--destructive); --edge: var(--destructive) }
.mark { fill: var(--fill); stroke: var(--edge) }
.suggested { fill: var(--card); stroke: var(--primary); stroke-width: 3 }

figcaption { display: flex; flex-wrap: wrap; gap: .2rem .9rem; color: var(--muted-foreground); font-size: .8rem }
figcaption span { display: inline-flex; gap: .35rem; align-items: center }
.key { width: .6rem; height: .6rem; border: 1px solid var(--edge); border-radius: 50%; background: var(--fill) }
.key.is-stored { height: 0; border: 0; border-top: 1px solid var(--muted-foreground); border-radius: 0 }
.key.is-ordered { border-radius: 0 }
.key.is-conflict { border-radius: 0; rotate: 45deg }
