.findings { display: grid; grid-template-columns: minmax(0, 1fr); gap: 0.5rem; outline: none }
select, form input, button { height: 2.75rem; margin: 0 }
select { width: 100%; min-width: 0; font-size: 1rem }
.switch { min-height: 2.75rem }

form { display: grid; grid-template-columns: minmax(0, 1fr) 4.5rem 4.5rem; align-items: center; gap: 0.5rem; max-width: none }
form input, form button { width: 100% }
form input { padding-inline: 0.25rem; font-size: 1rem; text-align: center }
#wait-refusal { grid-column: 1 / -1 }

ul { display: grid; gap: 0.35rem; margin: 0; padding: 0; list-style: none }
li { display: flex; align-items: center; justify-content: space-between; gap: 0.5rem; margin: 0; padding-left: 0.75rem; border-radius: 10px; background: var(--ground); line-height: 1.2 }
li button { flex: none; border: 1px solid var(--border) }
