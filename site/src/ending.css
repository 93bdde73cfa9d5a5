section {
  padding-inline: var(--gutter);
  animation: settle 1.2s ease-out;
}

h2 {
  margin: 0;
  color: var(--faint-ink);
  font-size: 0.75rem;
  font-weight: 400;
  letter-spacing: 0.16em;
  text-transform: uppercase;
  outline: none;
}

.beginning p {
  margin: 0.4rem 0 1.8rem;
  color: var(--faint-ink);
  font-size: 1.1rem;
  font-style: italic;
}

.ending {
  padding-bottom: 2rem;
}

.tally {
  margin: -1rem 0 1.4rem;
  color: var(--faint-ink);
  font-size: 1rem;
  font-style: italic;
}

.ending h2 {
  margin-top: 2.2rem;
}

ul {
  margin: 0;
  padding: 0;
  list-style: none;
}

li {
  padding: 0.55rem 0;
  border-bottom: 1px solid var(--rule);
  color: var(--faint-ink);
  font-size: 1.05rem;
}

li:last-child {
  border: 0;
}

@keyframes settle {
  from { opacity: 0; }
}
