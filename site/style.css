@import "stet/look";
@import "./paints.css";
@import "./scrolling.css";

@palette { color: #a4482a; gray: warm }

:root {
  --serif: "Iowan Old Style", "Palatino Linotype", Palatino, Charter, Georgia, "Liberation Serif", serif;
  --font-sans: var(--serif);
  --font-heading: var(--serif);
  --paper: light-dark(#faf4e6, #1b1c28);
  --raised: light-dark(#fffdf6, #262838);
  --ink: light-dark(#2e2823, #ece4d3);
  --faint-ink: light-dark(#6f6355, #aba290);
  --rule: light-dark(#dfd1b6, #3c3d4f);
  --rust: light-dark(#a4482a, #f0a875);
  --gold: light-dark(#f8dd8f, #5c4a1e);
}

body {
  margin: 0;
  background: var(--paper);
  color: var(--ink);
}

.page {
  display: grid;
  grid-template-columns: min(46vw, 100dvh) 1fr;
}

/* An evening is on cooler paper, so that it can't be taken for the walk in progress. */
.visiting {
  --paper: light-dark(#e9edf6, #121a33);
  --raised: light-dark(#f8faff, #1e2848);
  --faint-ink: light-dark(#555d74, #a3abc4);
  --rule: light-dark(#c3cbe0, #36426b);
  --rust: light-dark(#33509a, #a9c1ff);
  background: var(--paper);
}

/* A toast mustn't cover the way back, or the longer bar of an evening that isn't saved. */
.visiting .toasts {
  --toasts-inset: auto 1rem 7rem auto;
}

.visiting:has(.controls .unsaved) .toasts {
  --toasts-inset: auto 1rem 9.5rem auto;
}

.picture {
  position: sticky;
  top: 0;
  z-index: 1;
  order: -1;
  height: 100dvh;
  overflow: clip;
}

.scene {
  display: block;
  width: 100%;
  height: 100%;
}

.page > main {
  display: flex;
  flex-direction: column;
  min-height: 100dvh;
  min-width: 0;
  padding: 0;
  --gutter: max(clamp(1.1rem, 4.2vw, 4rem), (100% - 42rem) / 2);
}

.sheet {
  margin-block: auto;
  outline: none;
}

:is(.moves, .actions) button {
  border: 1px solid var(--rule);
  border-radius: 1.2rem;
  background: var(--raised);
  color: var(--ink);
  font-size: 1rem;
}

:is(.moves, .actions) button:hover {
  border-color: var(--rust);
}

.tally {
  color: var(--faint-ink);
  font-size: 1rem;
  font-style: italic;
}

main > header {
  display: flex;
  align-items: center;
  min-height: 4.5rem;
  padding: 0 var(--gutter);
}

h1 {
  margin: 0 auto 0 0;
  color: var(--faint-ink);
  font-size: 0.9rem;
  font-weight: 400;
  letter-spacing: 0.22em;
  text-transform: uppercase;
}

/* How far down the picture the walker is. It changes every frame, so nothing inherits it. */
@property --focus {
  syntax: "<percentage>";
  inherits: false;
  initial-value: 100%;
}

/* On a narrow screen the picture is a strip along the top, which pans to follow the walker. */
@media (max-width: 860px) and (orientation: portrait), (max-width: 479px) {
  :root {
    --strip: 27dvh;
  }

  /* While the story is one short sentence, there's room to see all the way home. */
  :root:not(:has(.fold, .ending, .visiting, .losses)) {
    --strip: min(clamp(27dvh, 100dvh - 21.5rem, 52dvh), 120vw);
  }

  .page {
    grid-template-columns: 100%;
  }

  .picture {
    height: var(--strip);
  }

  .scene {
    height: auto;
    translate: 0 clamp(var(--strip) - 100%, var(--strip) * 0.68 - var(--focus), 0px);
  }

  .scene:has(.stop:focus-visible) {
    --focus: var(--landmark) !important;
  }

  .page > main {
    min-height: calc(100dvh - var(--strip));
  }

  main > header {
    min-height: 3rem;
  }
}

@media (prefers-reduced-motion: reduce) {
  *, ::before, ::after {
    animation: none !important;
    transition: none !important;
    scroll-behavior: auto !important;
  }
}
