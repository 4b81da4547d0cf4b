section, form { display: grid; grid-template-columns: minmax(0, 1fr); gap: 0.4rem; max-width: none }
label { font-size: 1rem }
.clock { display: grid; grid-template-columns: 3.5rem minmax(0, 1fr) 3.5rem; gap: 0.5rem; margin-top: 0.2rem }
.clock > * { width: 100%; height: 3.25rem }

input { padding-inline: 0; border-color: #26324a; background: var(--night); color: var(--sign); font: 700 1.9rem ui-monospace, monospace; letter-spacing: 0.08em; text-align: center }

p { margin: 0; font-size: 0.88rem; text-align: center }
b { color: var(--tone-text) }
.go { margin-top: 0.6rem }
