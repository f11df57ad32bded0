.back { display: inline-flex; gap: .4rem; align-items: center }
.history { border: 0 }
ol { margin: 0; padding: 0; list-style: none }
li { position: relative; margin: 0 0 0 .3rem; padding: 0 0 1.25rem 1.25rem; border-left: 2px solid var(--border) }
li:last-child { border-color: transparent }
li::before {
  content: "";
  position: absolute;
  inset: .4rem auto auto -6px;
  width: 10px;
  height: 10px;
  border-radius: 50%;
  background: var(--primary);
}
.what { margin: 0; font-weight: 500 }
blockquote { margin: .3rem 0; padding: 0; border: 0; white-space: pre-wrap; overflow-wrap: anywhere }
