.unsaved { grid-column: 1 / -1; margin: 0.4rem 0 0; color: var(--lamp); font-size: 0.9rem; text-align: center }
