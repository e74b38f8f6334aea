/* There are three layouts, and each window gets just one. These sizes are at the usual text size,
   where 1rem is 16 pixels.

   Roomy     The title is along the top, and the census is beside the board. The other style sheets
             lay this out, and it's for any window that isn't named below.
   Upright   The census is above the board, where both can be seen at once. It's for any window
             that's under 640 wide, and for a tall one that's up to 896 wide.
   Sideways  The board and its buttons have a whole column, and the title goes above the census.
             It's for any other wide window that's up to 640 high, or up to 960 wide. */

/* Upright */
@media (width < 40rem), (orientation: portrait) and (width <= 56rem) {
  .masthead { flex-wrap: wrap; padding: 0.6rem var(--gutter) 0.2rem }
  .masthead h1 { flex: 1 1 min-content }
  .table { grid-template-columns: minmax(0, 1fr); align-content: start; gap: 0.7rem; padding: 0.4rem var(--gutter) 0.6rem }
  .play-area { grid-template: "board" "advice" minmax(2.6rem, auto) "controls" "slides" 2.6rem / minmax(0, 1fr); row-gap: 0.45rem }
  .slides { gap: var(--gutter); margin: 0 }
  .advice { font-size: 0.85rem }

  /* The tiles get the height that everything else leaves, at the usual text size. */
  .cloth-mat {
    --all-but-tiles: calc(
      61px /* the masthead, and the gap below it */
      + 224px /* the notebook, with the longest census */
      + var(--story-height)
      + 18px /* the mat's hems */
      + 146px /* the rows of advice, buttons and slide buttons */
      + 31px /* the gaps above and below the play area, and 10 to spare */
    );
    --tile: clamp(80px, (100dvh - var(--all-but-tiles)) / var(--rows), 300px);
  }

  .notebook { order: -1; gap: 0.3rem; padding: 0.55rem calc(1.25 * var(--gutter)) 0.3rem }
  .notebook hgroup { display: flex; flex-wrap: wrap; align-items: baseline; justify-content: space-between }
  .notebook h2 { order: -1; font-size: 1.1rem }
  .story { width: 100%; font-size: 0.82rem }

  /* A story has room for two lines, but a large board needs that more. A fresh puzzle keeps its
     story, which has Deal another in it. */
  .table { --story-height: 45px }
  .at-stop.large-board { --story-height: 0px }
  .at-stop.large-board .story { display: none }

  /* There's no line to spare, so a puzzle's code takes the place of "Fresh puzzle". */
  .eyebrow:has(~ .puzzle-code) { display: none }
  .notebook .puzzle-code { font-size: 0.82rem; line-height: 1.25 }

  /* The census has two columns, or one if the text is too large for that. */
  .census ul { grid-template-columns: repeat(auto-fit, minmax(max(7.5rem, 40%), 1fr)); column-gap: 0.6rem }
  .entry { gap: 0.3rem; min-height: 3.2rem; padding: 0 }
  .census li { border: none }
  .census .tip { display: none }
  .entry .words { line-height: 1.1 }
  .entry b { font-size: 0.78rem }
  .entry small { font-size: 0.72rem }
  .likeness { --height: 2.9rem }
  .mark { width: 1.7rem; height: 1.7rem; font-size: 0.68rem }

  /* The words say all that the marks do, and on the narrowest phones they need the room. */
  @media (width <= 23rem) {
    .mark { display: none }
  }

  .street { --slots: max(var(--marchers), 4) }

  /* Marchers who keep still stand in rows, since they'd never come into view. */
  @media (prefers-reduced-motion: reduce) {
    .street { flex-wrap: wrap; height: auto; background-size: 100% var(--height) }
    .street li { display: grid; align-content: end; height: var(--height) }
  }
}

/* A small window is one that's sideways, or that's upright and up to 736 wide. */
@media (width <= 46rem), (height <= 40rem), (orientation: landscape) and (width <= 60rem) {
  /* Its buttons close up, and the masthead's lose their words too. */
  .page { --shows-words: 0 }
  .masthead nav, .controls { gap: 0.3rem }
  .controls { --hint-width: 4.8rem }
  .page .controls button { font-size: 0.85rem }
  .page .controls button:not(:has(> .label)) { padding-inline: 0.5rem }

  /* Sideways, which is every small window that isn't upright. */
  @media (orientation: landscape) and (width >= 40rem) {
    .page {
      grid-template: "play masthead" auto "play notebook" 1fr / minmax(0, 1fr) clamp(16rem, 34vw, 23rem);
      gap: 0.3rem 0.6rem;
      padding: 0.4rem max(0.6rem, 50% - 36.5rem);
    }

    .masthead { grid-area: masthead; gap: 0.3rem; padding: 0 }
    .masthead h1 { font-size: 0.8rem; line-height: 1.05 }
    .table { display: contents }

    /* The advice has room for three lines, which it needs beside the slide buttons. */
    .play-area { --advice-height: 2.7rem; grid-area: play; align-self: start; row-gap: 0.3rem }
    .advice { padding: 0 0.5rem; border-radius: 0.6rem; font-size: 0.8rem; line-height: 1.1 }
    .page .slides button.round { width: clamp(2.25rem, 5.5vw, 2.6rem); min-height: 0; aspect-ratio: 1 }

    /* The tiles get the height that everything else leaves, at the usual text size. */
    .cloth-mat {
      --hem: 8px;
      --all-but-tiles: calc(
        2 * var(--hem)
        + 43px /* the advice */
        + 42px /* the buttons */
        + 25px /* the gaps between those, the page's padding, and 3 to spare */
      );
      --tile: min((100dvh - var(--all-but-tiles)) / var(--rows), 330px);
    }

    .notebook { grid-area: notebook; align-self: start; gap: 0.3rem; padding: 0.4rem 0.8rem }
    .notebook h2 { font-size: 1.1rem }
    .census .tip { display: none }
    .likeness { --height: clamp(1.8rem, 8dvh, 3.4rem) }
    .mark { width: 1.8rem; height: 1.8rem; font-size: 0.75rem }
    .entry { gap: 0.4rem; padding: 0 }
    .entry .words { line-height: 1.1 }
    .entry b { font-size: 0.85rem }
    .entry small { font-size: 0.8rem }

    /* A phone has room for a stop's story only beside a small board, whose census is short. As when
       it's upright, a code takes the place of "Fresh puzzle". */
    @media (height <= 32rem) {
      .story { font-size: 0.8rem; line-height: 1.2 }
      .at-stop:not(.small-board) .story { display: none }
      .eyebrow:has(~ .puzzle-code) { display: none }
      .notebook .puzzle-code { font-size: 0.82rem; line-height: 1.25 }
    }
  }
}
