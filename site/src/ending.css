section {
  padding-inline: var(--gutter);
  animation: settle 1.2s ease-out;
}

h2 {
  margin: 0;
  color: var(--faint-ink);
  font-size: 0.75rem;
  font-weight: 400;
  letter-spacing: 0.16em;
  text-transform: uppercase;
  outline: none;
}

.beginning p {
  margin: 0.4rem 0 1.8rem;
  color: var(--faint-ink);
  font-size: 1.1rem;
  font-style: italic;
}

.ending {
  padding-bottom: 2rem;
}

.ending > p {
  margin: -1rem 0 1.4rem;
}

.ending h2 {
  margin-top: 2.2rem;
}

@keyframes settle {
  from { opacity: 0; }
}
