.commit {
  display: grid;
  gap: 0.3rem;
  padding: 0.6rem 0.75rem 0.75rem;
  border: 1px solid var(--rule);
  border-radius: var(--radius);
  background: #1c201c;
}

label {
  display: flex;
  align-items: center;
  justify-content: space-between;
  gap: 0.5rem;
}

select {
  width: 4.5rem;
}
