#instruction { outline: none }

.next-stop { padding: 1.1rem 1.25rem 0.6rem; border-radius: 16px; background: var(--tone, var(--sign)); color: var(--night) }
.next-stop h2 { display: flex; align-items: center; gap: 0.65rem; margin: 0.5rem 0 0.8rem; font-size: 1.6rem; font-weight: 700; line-height: 1.1 }
.next-stop :global(li) { border-color: #10182733; font-size: 1rem }
.next-stop :global(li svg) { scale: 1.2 }

.arrow { display: grid; flex: none; place-items: center; width: 2.5rem; height: 2.5rem; border-radius: 50%; background: var(--night); color: #fff }
