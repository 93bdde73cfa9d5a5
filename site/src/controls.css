.controls {
  position: sticky;
  bottom: 0;
  padding: 0.7rem var(--gutter) 0.9rem;
  border-top: 1px solid var(--rule);
  background: var(--paper);
}

[role="status"] {
  margin: 0 0 0.55rem;
  color: var(--faint-ink);
  font-size: 1.05rem;
  font-style: italic;
}

[role="status"].bent {
  color: var(--rust);
}

.bar,
.avoided,
.moves {
  display: flex;
  flex-wrap: wrap;
  align-items: center;
  gap: 0.4rem 0.5rem;
}

.avoided {
  flex: 1 1 12rem;
}

.avoided span {
  color: var(--faint-ink);
  font-size: 0.72rem;
  letter-spacing: 0.14em;
  text-transform: uppercase;
}

.avoided button {
  min-height: 1.8rem;
  padding: 0 0.65rem;
  border: 1px dashed var(--rust);
  border-radius: 1rem;
  background: none;
  color: var(--rust);
  font-size: 0.95rem;
  box-shadow: none;
}

.moves {
  align-self: end;
  margin-left: auto;
  outline: none;
}

.avoided button:hover {
  background: color-mix(in srgb, var(--rust) 10%, var(--raised));
}

.moves .fold-up {
  border-color: var(--rust);
  background: var(--rust);
  color: var(--paper);
}
