/* It stays on the screen, however the page is scrolled. */
.set-aside {
  grid-area: warning;
  position: sticky;
  inset-block: 0;
  z-index: 1;
  display: flex;
  align-items: center;
  gap: 0.5rem;
  padding: 0.2rem 0.25rem 0.2rem 0.5rem;
  border-radius: 0.4rem;
  background: #4a3a6b;
  color: white;
}

.no-grade { background: var(--red-pen) }
.at-stake { background: var(--lamp); color: var(--ink) }

p { flex: 1; margin: 0; font: 1rem/1.3 var(--font-heading); text-align: center }
button { flex: none; height: 1.9rem; background: var(--paper); color: var(--ink) }
button:hover { background: white }

/* A phone has no room below the clock. The height is fixed so that the clock doesn't move under a
   finger as the words change. */
@media (max-width: 54rem) {
  .set-aside { order: -1; min-height: 3rem; gap: 0.3rem; margin-bottom: 0.1rem; padding-block: 0 }
  p { font-size: 0.85rem; line-height: 1.15 }
  button { width: 4.6rem; height: 2.6rem; padding: 0; font-size: 0.8rem; line-height: 1.15; white-space: normal }
}
