ul {
  margin: 0;
  padding: 0;
  list-style: none;
}

li {
  padding: 0.55rem 0;
  border-bottom: 1px solid var(--rule);
  color: var(--faint-ink);
  font-size: 1.05rem;
}

li:last-child {
  border: 0;
}

small {
  display: block;
  margin-top: 0.15rem;
  color: var(--faint-ink);
  font-size: 0.9rem;
  font-style: italic;
}
