/* The room that the browser leaves when it does the scrolling. The bar's heights here are guesses,
   so whatever has to be clear of it is measured. src/sight.stet says which is done when. */

:root {
  scroll-behavior: smooth;
  /* This only applies where the picture is a strip along the top, as --strip is otherwise unset. */
  scroll-padding-top: calc(var(--strip) + 0.5rem);
}

/* A passage has some of the story above it, and clears the bar below. */
.passage {
  scroll-margin: 4rem 0 10.5rem;
}

/* A phone only has room to clear the bar, which grows with what's being avoided. */
@media (max-width: 560px), (max-height: 560px) {
  :root { --bar: 7rem }
  :root:has(.avoided) { --bar: 9rem }
  :root:has(.avoided button:nth-of-type(3)) { --bar: 11.5rem }

  .passage {
    scroll-margin: 0 0 var(--bar);
  }
}
