/* These come and go with a move. So they lie over the game's title, and push no control from under a
   finger. */
.warnings { position: fixed; top: 0; z-index: 2; width: var(--left-page) }

p {
  display: grid;
  align-items: center;
  min-height: 2.75rem;
  margin: 0.2rem 0 0;
  padding: 0 0.4rem;
  border-radius: 0.4rem;
  background: var(--lamp);
  color: var(--ink);
  font: 1rem/1.15 var(--font-heading);
  text-align: center;
  text-wrap: balance;
}

/* That leaves room for the masthead's buttons. */
@media (max-width: 54rem) {
  .warnings { width: min(var(--left-page), 100vw - 10.5rem) }
  p { font-size: clamp(0.75rem, 3.5vw, 0.85rem) }
}
