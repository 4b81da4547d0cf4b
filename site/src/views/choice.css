fieldset { display: block; min-width: 0; margin: 0; padding: 0; border: 0 }
legend { margin: 0 0 0.4rem; padding: 0; font-size: 0.95rem; font-weight: 700 }
.tiles { display: grid; grid-template-columns: repeat(auto-fit, minmax(4.5rem, 1fr)); gap: 0.35rem }

label {
  position: relative;
  display: flex;
  flex-flow: column;
  align-items: center;
  justify-content: center;
  gap: 0.1rem;
  min-height: 2.6rem;
  padding: 0.45rem 0.25rem;
  border: 1px solid var(--border);
  border-radius: 10px;
  background: var(--ground);
  line-height: 1.2;
  text-align: center;
  cursor: pointer;
}

label:hover { border-color: var(--muted-foreground) }
label:has(:checked) { border-color: var(--night); background: var(--sign); color: var(--night) }
label:has(:focus-visible) { outline: 2px solid var(--ring); outline-offset: 2px }
strong { display: flex; align-items: center; justify-content: center; gap: 0.3rem; font-size: 0.85rem }
span { font-size: 0.73rem; font-weight: 400; opacity: 0.8 }

@media (forced-colors: active) {
  label:has(:checked) { border: 3px solid Highlight }
}

/* Four tiles don't fit across a small phone, and three would leave one by itself. */
@media (max-width: 26rem) {
  .tiles:has(> :nth-child(4)) { grid-template-columns: 1fr 1fr }
}
