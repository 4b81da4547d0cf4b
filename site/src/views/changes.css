.rerouted {
  display: flex;
  align-items: center;
  gap: 0.6rem;
  margin: 0;
  padding: 0.75rem 1.25rem;
  border-radius: 16px;
  background: #1463c7;
  color: #fff;
  font-weight: 700;
}
