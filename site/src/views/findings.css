.findings { display: grid; grid-template-columns: minmax(0, 1fr); gap: 0.5rem; outline: none }
select, button { height: 2.75rem; margin: 0 }
select { width: 100%; min-width: 0; font-size: 1rem }
.switch { min-height: 2.75rem }

ul { display: grid; gap: 0.35rem; margin: 0; padding: 0; list-style: none }
li { display: flex; align-items: center; justify-content: space-between; gap: 0.5rem; margin: 0; padding-left: 0.75rem; border-radius: 10px; background: var(--ground); line-height: 1.2 }
li button { flex: none; border: 1px solid var(--border) }
