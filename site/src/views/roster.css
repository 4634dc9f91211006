header { display: flex; align-items: center }
header button { padding-inline: 0.4rem; color: var(--ink); font-family: var(--font-sans) }

h3 {
  margin: 0 auto 0 0;
  color: var(--faint-ink);
  font: 600 0.72rem var(--font-sans);
  letter-spacing: 0.1em;
  text-transform: uppercase;
}

ol { display: flex; flex-wrap: wrap; gap: 0.2rem 0.45rem; margin: 0.5rem 0 0; padding: 0; list-style: none }
li { display: grid; justify-items: center; margin: 0 }
small { color: var(--faint-ink); font: 0.7rem/1.4 var(--font-sans) }

li button {
  display: grid;
  place-items: center;
  width: 2.3rem;
  height: 2.3rem;
  padding: 0;
  border-radius: 50%;
  background: var(--pencil);
  color: white;
  font: bold 1.25rem var(--font-heading);
  transition: border-radius 0.2s, background 0.2s;
}

li button.pinned {
  border: 1px solid #aab6d3;
  border-radius: 0.35rem;
  background: white;
  box-shadow: 0 3px #c5cfe6;
  color: var(--ink);
}

li button.studied { box-shadow: 0 0 0 4px #ffd257 }
