header {
  display: flex;
  align-items: baseline;
  justify-content: space-between;
  padding-bottom: 0.4rem;
  border-bottom: 3px double var(--ink);
}

h2 { margin: 0; font-size: 1.9rem; line-height: 1.1 }
small { color: var(--faint-ink); font-size: 0.9rem; white-space: nowrap }
p { margin: 0 }
.advice { margin: 0.7rem 0; color: var(--faint-ink); font-size: 1rem; font-style: italic; line-height: 1.35 }

ol { display: grid; gap: 1rem; margin: 0.9rem 0 0.4rem; padding-inline-start: 1.4rem; font-size: 1.05rem }
li { margin: 0; line-height: 1.3 }
li::marker { font-weight: bold }

.answer { display: flex; align-items: center; gap: 0.6rem; margin-top: 0.2rem }
.letters { display: flex; gap: 0.2rem }

.letters span {
  width: 1.45rem;
  border-bottom: 2px solid var(--ink);
  font-size: 1.3rem;
  font-weight: bold;
  line-height: 1.2;
  text-align: center;
}

.letters .blank { color: transparent }

.mark { display: flex; align-items: center; gap: 0.2rem; color: var(--red-pen); font-size: 0.95rem; font-style: italic }

@media (max-width: 54rem) {
  h2 { font-size: 1.35rem }
  .advice { margin: 0.4rem 0; font-size: 0.9rem }
  .advice.makes-way { display: none }
  ol { gap: 0.3rem; margin-top: 0.4rem; font-size: 0.95rem }
  .answer { margin: 0 }
  .letters span { width: 1.1rem; font-size: 1rem }
}
