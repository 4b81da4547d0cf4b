.lost { margin: 0; padding-block: 0 }
.lost[open] { padding-bottom: 1rem }
summary { min-height: 2.75rem; margin: 0; padding: 0.6rem 0; font-weight: 700 }
select, button { width: 100%; min-width: 0; height: 2.75rem; font-size: 1rem }

.look { display: grid; grid-template-columns: minmax(0, 1fr); gap: 0.5rem; margin: 0 }
.look > :first-child { margin-top: 0.75rem }
p, dl, dd { margin: 0 }
p, small { line-height: 1.3 }
dl { display: flex; justify-content: space-between; gap: 0.5rem }
dt { font-size: 0.78rem; color: var(--muted-foreground) }
dd { font-size: 1.15rem; font-weight: 700; white-space: nowrap }
.verdict { color: var(--tone-text) }
