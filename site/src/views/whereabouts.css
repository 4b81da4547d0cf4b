.whereabouts { display: grid; grid-template-columns: minmax(0, 1fr); gap: 0.4rem; padding-top: 0.75rem; border-top: 1px solid var(--border) }
select { width: 100%; min-width: 0; height: 2.75rem; font-size: 1rem }
small { line-height: 1.3 }
label { font-weight: 700 }
