label { font: inherit }
input { max-width: 14rem; background: white; text-transform: uppercase }
[role=status] { min-height: 1.4em; margin: 0.4rem 0; color: var(--red-pen); font-style: italic; overflow-wrap: anywhere }
h3 { margin: 0.8rem 0 0.3rem; font-size: 1rem }
.words { margin: 0; font-size: 0.9rem; line-height: 1.7; word-spacing: 0.7em }
