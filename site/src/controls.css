.controls {
  position: sticky;
  bottom: 0;
  padding: 0.7rem var(--gutter) 0.9rem;
  border-top: 1px solid var(--rule);
  background: var(--paper);
}

[role="status"] {
  margin: 0 0 0.55rem;
  color: var(--faint-ink);
  font-size: 1.05rem;
  font-style: italic;
}

[role="status"].bent,
.unsaved {
  color: var(--rust);
}

.bar,
.avoided,
.moves {
  display: flex;
  flex-wrap: wrap;
  align-items: center;
  gap: 0.4rem 0.5rem;
}

.avoided {
  flex: 1 1 12rem;
}

.avoided span {
  color: var(--faint-ink);
  font-size: 0.72rem;
  letter-spacing: 0.14em;
  text-transform: uppercase;
}

.avoided button {
  min-height: 1.8rem;
  padding: 0 0.65rem;
  border: 1px dashed var(--rust);
  border-radius: 1rem;
  background: none;
  color: var(--rust);
  font-size: 0.95rem;
  box-shadow: none;
}

.moves {
  align-self: end;
  margin-left: auto;
  outline: none;
}

.avoided button:hover {
  background: color-mix(in srgb, var(--rust) 10%, var(--raised));
}

/* It's kept away from where "Go home" was, so that a double click doesn't fold the ending unread. */
.moves:has(.fold-up) {
  margin-left: 0;
}

.way-back [role="status"] {
  flex: 1;
  margin: 0;
}

.way-back + .moves {
  margin-top: 0.25rem;
}

.moves .fold-up,
.moves.way-back button {
  border-color: var(--rust);
  background: var(--rust);
  color: var(--paper);
}

/* On a phone, what's avoided and the moves wrap together, to take as few rows as they can. */
@media (max-width: 560px), (max-height: 560px) {
  .controls {
    padding-block: 0.45rem 0.6rem;
  }

  [role="status"] {
    margin-bottom: 0.35rem;
    font-size: 0.95rem;
    line-height: 1.25;
  }

  .bar,
  .moves {
    gap: 0.3rem;
  }

  .avoided {
    display: contents;
  }

  .avoided span {
    font-size: 0.62rem;
    letter-spacing: 0.06em;
  }

  .avoided button,
  .controls .moves button {
    padding-inline: 0.55rem;
    font-size: 0.9rem;
  }

  .moves :global(svg) {
    display: none;
  }
}

/* In a window this small, as at 400% zoom, a bar that stayed in sight would hide the whole story. */
@media (max-width: 479px) and (max-height: 400px) {
  .controls {
    position: static;
  }
}
