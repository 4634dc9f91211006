.subjects, .dreams {
  display: grid;
  grid-template-columns: repeat(auto-fill, minmax(clamp(8.75rem, 47%, 12rem), 1fr));
  gap: 0.5rem;
  margin: 0.8rem 0;
  padding: 0;
  list-style: none;
}

li { display: grid; grid-template-rows: 1fr; margin: 0 }

button {
  display: flex;
  align-items: center;
  justify-content: space-between;
  width: 100%;
  margin-inline: 0;
  padding: 0.6rem 0.7rem;
  border: 1px solid #2a244040;
  border-radius: 0.4rem;
  background: #fffdf5;
  font-family: var(--font-heading);
  text-align: start;
}

button:hover { border-color: var(--ink) }
button[aria-current=true] { border-color: var(--ink); background: #fff3c2 }

button:has(+ .watch) { border-end-start-radius: 0; border-end-end-radius: 0 }

button.watch {
  justify-content: start;
  gap: 0.3rem;
  margin-top: -1px;
  padding-block: 0.45rem;
  border-start-start-radius: 0;
  border-start-end-radius: 0;
  font-size: 0.9rem;
}

button.watch:hover { z-index: 1 }

b, small { display: block }
small { color: var(--faint-ink) }
.in-progress { color: #8a5200; font-style: italic; font-weight: bold }
.grade { color: var(--red-pen); font-size: 1.5rem; font-weight: bold; rotate: -8deg }

button.recurring { background: var(--ink); color: var(--paper) }
.recurring small { color: #cfc7e4 }
