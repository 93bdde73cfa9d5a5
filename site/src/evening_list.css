ul {
  margin: 0;
  padding: 0;
  list-style: none;
}

li {
  padding: 0.55rem 0;
  border-bottom: 1px solid var(--rule);
  color: var(--faint-ink);
  font-size: 1.05rem;
}

li:last-child {
  border: 0;
}

small {
  display: block;
  margin-top: 0.15rem;
  color: var(--faint-ink);
  font-size: 0.9rem;
  font-style: italic;
}

small.unsaved {
  color: var(--rust);
  font-style: normal;
  font-weight: 600;
}

button.sentence {
  color: var(--ink);
  font: inherit;
  text-align: start;
  text-decoration: underline solid var(--rule) 1px;
  text-underline-offset: 0.2em;
  white-space: normal;
}

button.sentence:hover {
  color: var(--rust);
}

header {
  display: flex;
  align-items: center;
  justify-content: space-between;
}
