/* It sits at the end of the line that the hints are on. */
button { grid-area: status; place-self: start end; margin-top: 0.3rem; color: var(--paper) }

@media (max-width: 54rem) {
  button { align-self: center; height: 2.75rem }
}
