.handout {
  width: min(44rem, 100vw - 1rem);
  max-width: none;
  background: var(--paper);
  color: var(--ink);
  font: 1rem/1.4 var(--font-heading);
}

header {
  display: flex;
  align-items: center;
  justify-content: space-between;
  margin-bottom: 0.8rem;
  border-bottom: 3px double var(--ink);
}

h2 { margin: 0 0 0.3rem; font-size: 1.7rem }
