/* The list gives way to the buttons around it, so that they stay in view. */
.casebook[open] {
  display: grid;
  grid-template-rows: auto auto minmax(0, 1fr);
}

ol {
  max-height: 60dvh;
  margin-block: 0.5rem 0;
  padding: 0;
  overflow-y: auto;
  list-style: none;
}

li {
  margin: 0;
}

li button {
  display: flex;
  justify-content: space-between;
  gap: 1rem;
  width: 100%;
  padding: 0.55rem 0.6rem;
  outline-offset: -2px;
  text-align: start;
}

li button:hover,
li button[aria-current="true"] {
  background: var(--panel);
}

small {
  color: var(--muted-foreground);
}

.standing {
  color: var(--gold);
  white-space: nowrap;
}

/* In a low window, the box widens and Close moves up beside the heading, to leave the list some
   room. */
@media (height < 30rem) {
  .casebook[open] {
    grid-template-columns: 1fr auto;
    width: 44rem;
    padding-block: 0.75rem;
  }

  .casebook > :global(*) {
    grid-column: 1 / -1;
  }

  .casebook > h2 {
    grid-area: 1 / 1;
    align-self: center;
  }

  .casebook > footer {
    grid-area: 1 / 2;
    margin: 0;
  }
}
