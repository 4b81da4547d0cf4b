small { grid-column: 1 / -1; height: 1rem; margin-top: -0.25rem; color: var(--tone-text); font-weight: 700; line-height: 1rem; text-align: end }
