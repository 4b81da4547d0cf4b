header {
  display: flex;
  flex-wrap: wrap;
  align-items: center;
  justify-content: space-between;
  gap: 0.75rem 2rem;
  padding: 0.85rem max(1rem, 50% - 43rem);
  border-bottom: 3px solid var(--sign);
  background: var(--night);
  color: #fff;
}

.title { display: flex; align-items: center; gap: 0.8rem }
h1 { margin: 0; font-size: clamp(1.15rem, 4vw, 1.5rem); font-weight: 700 }
p { margin: 0; font-size: 0.85rem; color: #a9b6cc }

.logo {
  display: grid;
  flex: none;
  place-items: center;
  width: 2.75rem;
  height: 2.75rem;
  border-radius: 10px;
  background: var(--sign);
  color: var(--night);
}

.logo :global(svg) { width: 1.7rem; height: 1.7rem }
.board { display: flex; flex-wrap: wrap; gap: 0.5rem 1.4rem; margin: 0 }
dt { color: #a9b6cc; font-size: 0.65rem }
dd { margin: 0.15rem 0 0; color: var(--sign); font: 700 1.25rem/1.4 ui-monospace, monospace }

.flap {
  display: inline-block;
  width: 1.2rem;
  margin-right: 2px;
  border-radius: 3px;
  background: linear-gradient(#2a364d 48%, var(--night) 48% 52%, #222d42 52%);
  text-align: center;
  animation: turn 0.25s ease-out;
}

@keyframes turn { from { transform: rotateX(90deg) } }

@media (max-width: 26rem) {
  .board { flex: 1; justify-content: space-between; column-gap: 0.4rem }
  .title { width: 100% }
  .board dt { letter-spacing: 0.03em }
}
