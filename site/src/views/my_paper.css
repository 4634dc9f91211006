/* It sits at the end of the line that the hints are on. */
button { grid-area: status; place-self: start end; margin-top: 0.3rem; color: var(--paper) }

p { grid-column: 1 / -1; margin: 0; color: var(--lamp); font-size: 0.9rem; text-align: center }

@media (max-width: 54rem) {
  button { align-self: center; height: 2.75rem }
}
