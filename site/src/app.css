main {
  display: grid;
  grid-template-columns: 27rem minmax(0, 1fr);
  align-items: start;
  gap: 1rem;
  max-width: 88rem;
  margin: 0 auto;
  padding: 1rem;
}

.controls, .results { display: grid; grid-template-columns: minmax(0, 1fr); gap: 1rem }
.settling { pointer-events: none }
.details { display: grid; grid-template-columns: repeat(auto-fit, minmax(min(21rem, 100%), 1fr)); gap: 1rem }

@media (max-width: 60rem) {
  main { grid-template-columns: minmax(0, 1fr); padding: 0.75rem; gap: 0.75rem }

  /* On the way, her margin goes above the instruction, so that one glance takes in both. */
  .controls, .results { display: contents }
  .underway :global(.outlook) { order: -1 }
  .underway :global(.changes) { order: 1 }
}
