.readout {
  position: relative;
  min-height: 2.6em;
  color: var(--muted-foreground);
  line-height: 1.3;
  text-align: center;
}

.readout :global(.swatch) {
  margin-inline: 0.2em;
  color: var(--foreground);
}
