hgroup {
  margin: 0.5rem var(--gutter) 0.8rem;
  padding-bottom: 0.6rem;
  border-bottom: 1px solid var(--rule);
}

h2 {
  margin: 0;
  color: var(--rust);
  font-size: 0.85rem;
  letter-spacing: 0.16em;
  text-transform: uppercase;
}

hgroup p {
  margin: 0.2rem 0 0;
}

.actions {
  padding: 0 var(--gutter) 2rem;
}

.no-evening {
  padding: 1rem var(--gutter);
  font-size: clamp(1.3rem, 2.25vw, 2rem);
}
