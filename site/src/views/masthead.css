header { display: flex; align-items: center; gap: 0.1rem; height: 3.5rem }
h1 { margin: 0 auto 0 0; color: var(--paper); font-size: 1.5rem; font-style: italic; white-space: nowrap }
button { height: 2.5rem; color: var(--paper) }

@media (max-width: 54rem) {
  header { height: 3rem }
  h1 { font-size: 1.15rem }
  button { padding-inline: 0.6rem }
  span { display: none }
}
