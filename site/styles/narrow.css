/* On a narrow screen the census goes above the board, where both can be seen at once. */
@media (max-width: 56rem) and (orientation: portrait), (max-width: 39.99rem) {
  .masthead { flex-wrap: wrap; padding: 0.6rem var(--gutter) 0.2rem }
  .masthead h1 { flex: 1 1 min-content }
  .table { grid-template-columns: minmax(0, 1fr); align-content: start; gap: 0.7rem; padding: 0.4rem var(--gutter) 0.6rem }
  .cloth-mat { --tile: clamp(80px, (100dvh - var(--all-but-tiles, 525px)) / var(--rows), 300px) }
  .play-area { grid-template: "board" "advice" minmax(2.6rem, auto) "controls" "slides" 2.6rem / minmax(0, 1fr); row-gap: 0.45rem }
  .slides { gap: var(--gutter); margin: 0 }

  .notebook { order: -1; gap: 0.3rem; padding: 0.55rem calc(1.25 * var(--gutter)) 0.3rem }
  .notebook hgroup { display: flex; flex-wrap: wrap; align-items: baseline; justify-content: space-between }
  .notebook h2 { order: -1; font-size: 1.1rem }
  .story { width: 100%; font-size: 0.82rem }

  /* The largest boards need the room more than their stories do. */
  .table:has(#spot-8) .story:not(:has(button)) { display: none }
  .table:has(#spot-8):not(:has(.story button)) { --all-but-tiles: 480px }

  /* The census has two columns, or one if the text is too large for that. */
  .census ul { grid-template-columns: repeat(auto-fit, minmax(max(7.5rem, 40%), 1fr)); column-gap: 0.6rem }
  .entry { gap: 0.3rem; min-height: 3.2rem; padding: 0 }
  .census li { border: none }
  .census .tip { display: none }
  .entry .words { line-height: 1.1 }
  .entry b { font-size: 0.78rem }
  .entry small { font-size: 0.72rem }
  .likeness { --height: 2.9rem }
  .mark { width: 1.7rem; height: 1.7rem; font-size: 0.68rem }
  .advice { font-size: 0.85rem }
  .street { --slots: max(var(--marchers), 4) }

  /* Marchers who keep still stand in rows, since they'd never come into view. */
  @media (prefers-reduced-motion: reduce) {
    .street { flex-wrap: wrap; height: auto; background-size: 100% var(--height) }
    .street li { display: grid; align-content: end; height: var(--height) }
  }
}

/* The words say all that the marks do, and on the narrowest phones they need the room. */
@media (max-width: 23rem) {
  .mark { display: none }
}

/* A small window on its side keeps the two columns, and gives the whole of one to the board and its buttons. */
@media (min-width: 40rem) and (max-height: 40rem) and (orientation: landscape),
  (min-width: 40rem) and (max-width: 60rem) and (orientation: landscape) {
  .page {
    grid-template: "play masthead" auto "play notebook" 1fr / minmax(0, 1fr) clamp(16rem, 34vw, 23rem);
    gap: 0.3rem 0.6rem;
    padding: 0.4rem max(0.6rem, 50% - 36.5rem);
  }

  .masthead { grid-area: masthead; gap: 0.3rem; padding: 0 }
  .masthead h1 { font-size: 0.8rem; line-height: 1.05 }
  .table { display: contents }

  /* The advice has room for three lines, which it needs beside the slide buttons. */
  .play-area { --advice-height: 2.7rem; grid-area: play; align-self: start; row-gap: 0.3rem }
  .advice { padding: 0 0.5rem; border-radius: 0.6rem; font-size: 0.8rem; line-height: 1.1 }
  .page .slides button.round { width: clamp(2.25rem, 5.5vw, 2.6rem); min-height: 0; aspect-ratio: 1 }
  .cloth-mat { --hem: 8px; --tile: min((100dvh - 126px) / var(--rows), 330px) }

  .notebook { grid-area: notebook; align-self: start; gap: 0.3rem; padding: 0.4rem 0.8rem }
  .notebook h2 { font-size: 1.1rem }
  .census .tip { display: none }
  .likeness { --height: clamp(1.8rem, 8dvh, 3.4rem) }
  .mark { width: 1.8rem; height: 1.8rem; font-size: 0.75rem }
  .entry { gap: 0.4rem; padding: 0 }
  .entry .words { line-height: 1.1 }
  .entry b { font-size: 0.85rem }
  .entry small { font-size: 0.8rem }
}

/* A phone on its side has room for a story only if the census is short. */
@media (min-width: 40rem) and (max-height: 32rem) {
  .story { font-size: 0.8rem; line-height: 1.2 }
  .table:has(#spot-4) .story:not(:has(button)) { display: none }
}

/* A phone has no line to spare, either way up, so a puzzle's code takes the place of "Fresh puzzle". */
@media (max-width: 56rem) and (orientation: portrait), (max-width: 39.99rem), (max-height: 32rem) {
  .eyebrow:has(~ .puzzle-code) { display: none }
  .notebook .puzzle-code { font-size: 0.82rem; line-height: 1.25 }
}

/* These buttons keep their words for screen readers. Those below the board run out of room first. */
@media (max-width: 72rem) {
  .controls .label { position: absolute; width: 1px; height: 1px; overflow: hidden; clip-path: inset(50%) }
  .page .controls button:has(> .label) { width: var(--button-size); padding: 0 }
}

@media (max-width: 46rem), (max-height: 40rem), (max-width: 60rem) and (orientation: landscape) {
  .label { position: absolute; width: 1px; height: 1px; overflow: hidden; clip-path: inset(50%) }
  .page button:has(> .label) { width: var(--button-size); padding: 0 }
  .masthead nav, .controls { gap: 0.3rem }
  .page .controls button { font-size: 0.85rem }
  .page .controls button:not(:has(> .label)) { padding-inline: 0.5rem }
  .controls { --hint-width: 4.8rem }
}

/* The tools keep their words and lose their pictures, so that the buttons fit on one line. */
@media (max-width: 30rem), (max-width: 48rem) and (orientation: landscape) {
  .tools svg, .controls .primary svg { display: none }
}
