.next { display: flex; flex-wrap: wrap; gap: 1rem; align-items: center }
.has-answer {
  border-color: var(--primary);
  background: color-mix(in srgb, var(--primary) 7%, var(--card));
}
.answer { display: grid; flex: 1 1 16rem; gap: .25rem }
h2 { display: flex; gap: .4rem; align-items: center; font: 600 .9rem var(--font-sans); color: var(--primary-text) }
p { margin: 0 }
.depth { font: 600 2.25rem/1.15 var(--font-heading) }
