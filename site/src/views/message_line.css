p {
  grid-area: status;
  min-height: 2.8rem;
  margin: 0;
  padding: 0.6rem 8rem 0;
  color: var(--paper);
  font: italic 1.1rem/1.3 var(--font-heading);
  text-align: center;

  /* An answer is scrolled clear of a warning, and of the strip with Back to my paper below that. */
  scroll-margin-top: 6.25rem;
}

/* The line may keep the focus long after the offer has gone, and even when it's empty. */
p:not(.offering) { outline: none }

/* The offer is no taller than the line, so that nothing moves between the clicks of a double click. */
.offering { display: flex; align-items: center; justify-content: center; gap: 0.7rem; padding-top: 0 }

button {
  height: 2.2rem;
  background: #ffffff14;
  font-family: var(--font-sans);
  font-size: 0.95rem;
  font-style: normal;
  touch-action: manipulation;
}

button:hover { background: #ffffff29 }

@media (max-width: 54rem) {
  p { padding: 0; font-size: 0.95rem }
  button { height: 2.5rem }

  /* That leaves room for a long list of the lumps that have moved. */
  .offering { scroll-margin-bottom: 2.5rem }

  /* A pass's verdict is stuck to the foot of the screen. */
  :global(main:has(.verdict.passed)) p { scroll-margin-bottom: 15rem }
}

@media (max-width: 22rem) {
  button { padding-inline: 0.4rem }
}
