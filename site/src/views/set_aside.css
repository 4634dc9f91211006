/* It stays on the screen, however the page is scrolled. */
.set-aside {
  grid-area: warning;
  position: sticky;
  inset-block: 0;
  z-index: 1;
  display: flex;
  align-items: center;
  gap: 0.5rem;
  padding: 0.2rem 0.25rem 0.2rem 0.5rem;
  border-radius: 0.4rem;
  background: #4a3a6b;
  color: white;
}

.no-grade { background: var(--red-pen) }
.at-stake { background: var(--lamp); color: var(--ink) }

p { flex: 1; margin: 0; font: 1rem/1.3 var(--font-heading); text-align: center }
button { flex: none; height: 1.9rem; background: var(--paper); color: var(--ink) }
button:hover { background: white }

@media (max-width: 54rem) {
  p { font-size: 0.9rem }
}
