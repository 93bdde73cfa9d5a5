.story {
  padding: 0.5rem var(--gutter) 2rem;
  font-size: clamp(1.5rem, 2.7vw, 2.3rem);
  line-height: 1.42;
}

.story:has(.fold) {
  font-size: clamp(1.3rem, 2vw, 1.7rem);
}

.story.ended,
.story.evening:not(:has(.fold)) {
  font-size: clamp(1.3rem, 2.25vw, 2rem);
}

.synopsis {
  position: absolute;
  inset: 0 0 auto;
  margin: 0;
  padding: 1.4rem 9% 7rem;
  background: linear-gradient(#101b5280, #101b5250 35%, #101b5218 70%, transparent);
  text-shadow: 0 0 0.6em #101b5290;
  color: #fff8ea;
  font-size: clamp(0.9rem, 1.25vw, 1.2rem);
  font-style: italic;
  line-height: 1.4;
  text-align: center;
  pointer-events: none;
  animation: appear 1s;
}

.changed {
  color: #ffdf80;
  animation: appear 1.2s;
}

@media (max-width: 860px), (max-height: 560px) {
  .synopsis {
    display: none;
  }
}

.phrase {
  cursor: pointer;
  border-radius: 0.15em;
  text-decoration: underline dotted color-mix(in srgb, var(--rust) 70%, transparent);
  text-decoration-thickness: 0.07em;
  text-underline-offset: 0.2em;
  transition: color 0.2s;
}

.phrase.unread {
  color: var(--rust);
  text-decoration-style: solid;
  text-decoration-thickness: 0.05em;
}

.phrase:hover {
  color: var(--rust);
  background: color-mix(in srgb, var(--rust) 10%, transparent);
}

.ended .phrase:not(:hover) {
  color: inherit;
  text-decoration: underline solid var(--rule) 1px;
}

.phrase:focus-visible {
  outline: 2px solid var(--rust);
  outline-offset: 2px;
}

.phrase[aria-expanded="true"] {
  font-style: italic;
}

.rewritten {
  background: linear-gradient(var(--gold), var(--gold)) no-repeat 0 85% / 100% 45%;
  animation: mark 1.1s ease-out;
}

/* Forced colors leave out a gradient, and make all text one color. */
@media (forced-colors: active) {
  .rewritten,
  .changed {
    forced-color-adjust: none;
    background: Mark;
    color: MarkText;
    text-decoration: inherit;
    text-decoration-color: MarkText;
    text-underline-offset: 0.08em;
    text-shadow: none;
  }
}

/* A fold is a one-row grid, so that its height can be animated. */
.fold {
  display: grid;
  grid-template-rows: 1fr;
  margin: 0.55rem 0 0.7rem;
  font-size: 1.17rem;
  line-height: 1.55;
}

.folding > .passage > .fold {
  grid-template-rows: 0fr;
  margin: 0;
  transition: all 0.85s ease-in-out;
}

.folding > .passage > .fold > .details {
  overflow: hidden;
  opacity: 0;
  transform: perspective(60rem) rotateX(-80deg);
  transform-origin: top;
  transition: all 0.85s ease-in;
}

.details {
  min-height: 0;
  padding: 0.15rem 0 0.2rem clamp(0.6rem, 1.5vw, 1.2rem);
  border-left: 2px solid var(--rule);
  animation: unfold 0.55s ease-out;
}

.details:has(> .choices:not(.decided)) {
  border-color: var(--rust);
}

.choices {
  display: flex;
  flex-wrap: wrap;
  gap: 0.45rem;
  margin: 0.8rem 0 0.3rem;
}

.choices button {
  max-width: 100%;
  height: auto;
  padding: 0.45rem 0.95rem;
  border: 1px solid var(--rust);
  border-radius: 1.2rem;
  background: var(--raised);
  color: var(--rust);
  font-size: 1.02rem;
  white-space: normal;
}

.choices.decided button {
  border-color: var(--rule);
  background: none;
  color: var(--faint-ink);
  box-shadow: none;
}

.choices button:where(:not([aria-disabled="true"])):hover,
.choices button[aria-pressed="true"] {
  border-color: var(--rust);
  background: var(--rust);
  color: var(--paper);
}

/* An evening's choices can't be pressed, but they're still there to be read. */
.choices button[aria-disabled="true"] {
  opacity: 1;
}

.outcome {
  margin: 0.7rem 0 0;
  animation: appear 0.9s ease-out;
}

@media (max-width: 560px), (max-height: 560px) {
  .fold {
    font-size: 1.06rem;
    line-height: 1.45;
  }

  .choices button {
    padding-block: 0.3rem;
  }
}

/* This can't be a transform, which would throw off a scroll to a passage inside it. */
@keyframes unfold {
  from { opacity: 0; clip-path: inset(0 0 100%); }
  to { clip-path: inset(0); }
}

@keyframes mark {
  from { opacity: 0.1; background-size: 0 45%; }
}

@keyframes appear {
  from { opacity: 0; }
}
