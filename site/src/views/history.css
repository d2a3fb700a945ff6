.history {
  display: grid;
  gap: 0.3rem;
}

ol {
  padding: 0;
  list-style: none;
}

li {
  margin: 0;
}

button {
  display: flex;
  align-items: baseline;
  justify-content: start;
  gap: 0.7rem;
  width: 100%;
  padding: 0.3rem 0.5rem;
  border-inline-start: 2px solid var(--rule);
  border-radius: 0;
  text-align: start;
}

button:hover,
button[aria-pressed="true"] {
  background: var(--panel);
}

button[aria-pressed="true"] {
  border-color: var(--gold);
}

.year {
  color: var(--gold);
  font: 1rem var(--font-heading);
}

small {
  display: block;
  color: var(--muted-foreground);
}
