/* In a low window the list gives way, so that the buttons around it stay in view. */
.casebook[open] {
  display: flex;
  flex-direction: column;
}

ol {
  max-height: 60dvh;
  margin-block: 0.75rem;
  padding: 0;
  overflow-y: auto;
  list-style: none;
}

li {
  margin: 0;
}

li button {
  display: flex;
  justify-content: space-between;
  gap: 1rem;
  width: 100%;
  padding: 0.55rem 0.6rem;
  outline-offset: -2px;
  text-align: start;
}

li button:hover,
li button[aria-current="true"] {
  background: var(--panel);
}

small {
  color: var(--muted-foreground);
}

.standing {
  color: var(--gold);
  white-space: nowrap;
}
