.legend {
  position: relative;
  margin-bottom: -0.5rem;
  font-size: 0.82rem;
  line-height: 1.3;
  text-align: center;
}

ul {
  display: flex;
  flex-wrap: wrap;
  justify-content: center;
  gap: 0 0.9rem;
  padding: 0;
  list-style: none;
}

li {
  display: flex;
  align-items: center;
  gap: 0.35rem;
  margin: 0;
  font-weight: 600;
}

svg {
  width: 27px;
}

p {
  color: #ff9be8;
}
