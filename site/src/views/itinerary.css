header { display: flex; flex-wrap: wrap; align-items: baseline; justify-content: space-between; gap: 0 1rem }
ol { margin: 0.9rem 0 0; padding: 0; list-style: none }

li {
  position: relative;
  display: grid;
  grid-template-columns: 1.6rem 1fr auto;
  gap: 0.7rem;
  margin: 0;
  line-height: 1.35;
}

li:not(:last-child) { padding-bottom: 0.8rem }

li:not(:last-child)::before {
  content: "";
  position: absolute;
  inset: 1.6rem auto 0 calc(0.8rem - 1.5px);
  border-left: 3px solid var(--tone, var(--sign));
}

.marker {
  display: grid;
  place-items: center;
  height: 1.6rem;
  border-radius: 50%;
  background: var(--tone, var(--sign));
  color: var(--night);
  font-size: 0.85rem;
  font-weight: 700;
}

li small { display: block; color: var(--muted-foreground); font-size: 0.8rem }
li .posted { color: inherit }
.when { text-align: right; font-variant-numeric: tabular-nums }
time { font-weight: 700 }
.skipped { margin: 1rem 0 0; padding: 0.6rem 0.8rem; border-radius: 10px; background: var(--ground); font-size: 0.88rem }
.passed { color: var(--muted-foreground) }
