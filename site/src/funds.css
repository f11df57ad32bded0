.funds { display: grid; gap: .3rem; min-width: 10.5rem }
p { margin: 0; color: var(--muted-foreground) }
strong { color: var(--foreground) }
.spent p, .spent strong { color: var(--destructive) }
.track { height: .4rem; border-radius: .2rem; background: var(--border); overflow: hidden }
.track div { height: 100%; background: var(--primary); transition: width .3s }
