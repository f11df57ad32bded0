.welcome {
  display: grid;
  grid-template-columns: repeat(auto-fit, minmax(min(20rem, 100%), 1fr));
  gap: 3rem;
  align-items: center;
  align-content: center;
  max-width: 60rem;
  min-height: 100dvh;
  margin-inline: auto;
  padding: 1.5rem;
}
.name { display: flex; gap: .5rem; align-items: center; font-weight: 600; color: var(--primary-text) }
.pitch { font: 600 2.4rem/1.15 var(--font-heading) }

.core { display: flex; height: 3.5rem; margin-top: 1rem; border-radius: 1.75rem; overflow: hidden }
.core span { display: grid; flex: 1; place-items: center; color: #1c1917; font-weight: 500 }
.younger { background: #fda75f }
.older { background: #a6d84a }
.unknown { background: repeating-linear-gradient(135deg, #fed3af 0 8px, #d2eba4 8px 16px) }
