ol { margin: 0; padding: 0; list-style: none }
li { display: grid; grid-template-columns: 1.25rem 1fr auto; align-items: center; gap: 0.6rem; margin: 0; padding: 0.55rem 0; border-top: 1px solid var(--border); line-height: 1.3 }
.duration { font-size: 0.82rem; font-weight: 700 }
.posted { grid-column: 2 / -1; margin-top: -0.4rem; color: inherit }
