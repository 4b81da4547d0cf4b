.rerouted {
  display: flex;
  align-items: center;
  gap: 0.6rem;
  margin: 0;
  padding: 0.75rem 1.25rem;
  border-radius: 16px;
  background: #1463c7;
  color: #fff;
  font-weight: 700;
}

form { display: grid; grid-template-columns: minmax(0, 1fr) 4.5rem 4.5rem; align-items: center; gap: 0.5rem; max-width: none }
input, button { width: 100%; height: 2.75rem; margin: 0 }
input { padding-inline: 0.25rem; font-size: 1rem; text-align: center }
#refusal { grid-column: 1 / -1 }
