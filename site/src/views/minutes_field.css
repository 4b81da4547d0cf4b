form { display: grid; grid-template-columns: minmax(0, 1fr) 4.5rem 4.5rem; align-items: center; gap: 0.5rem; max-width: none }
input, form :global(button) { width: 100%; height: 2.75rem; margin: 0 }
input { padding-inline: 0.25rem; font-size: 1rem; text-align: center }

small { grid-column: 1 / -1 }
.not-set { height: 1rem; margin-top: -0.25rem; color: var(--tone-text); font-weight: 700; line-height: 1rem; text-align: end }
