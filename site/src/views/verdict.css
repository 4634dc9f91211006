h3 { color: var(--red-pen); font-size: 1.2rem; font-style: italic; line-height: 1.2 }
p { margin: 0.25rem 0 0.6rem; font-size: 0.95rem; line-height: 1.3 }
button { height: 2.4rem; font-family: var(--font-sans) }
button:not(.primary) { box-shadow: inset 0 0 0 1px #2a244066; background: none; color: var(--ink) }
button.primary { background: var(--ink); color: var(--paper) }
