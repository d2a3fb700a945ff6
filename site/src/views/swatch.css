.swatch {
  white-space: nowrap;
}

i {
  display: inline-block;
  width: 0.8em;
  height: 0.8em;
  margin-inline-end: 0.35em;
  border-radius: 50% 45% 55% 40%;
  box-shadow: 0 0 0 1px rgb(255 255 255 / 0.3);
  vertical-align: -0.08em;
}
