.fit {
  display: flex;
  gap: 0.35rem;
  font-size: 0.82rem;
}

.fit :global(svg) {
  flex: none;
  margin-top: 0.15em;
}
