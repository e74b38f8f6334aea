/* On a narrow screen the census goes above the board, where both can be seen at once. */
@media (max-width: 56rem) and (orientation: portrait), (max-width: 40rem) {
  .masthead { padding: 0.6rem 0.6rem 0.2rem }
  .table { grid-template-columns: minmax(0, 1fr); align-content: start; gap: 0.7rem; padding: 0.4rem 0.6rem 1rem }
  .cloth-mat { --tile: clamp(96px, (100dvh - 440px) / var(--rows), 300px) }
  .play-area { gap: 0.55rem }

  .notebook { order: -1; gap: 0.3rem; padding: 0.55rem 0.75rem 0.3rem }
  .notebook hgroup { display: flex; flex-wrap: wrap; align-items: baseline; justify-content: space-between }
  .notebook h2 { order: -1; font-size: 1.1rem }
  .story { width: 100%; font-size: 0.82rem }

  /* The largest boards need the room more than their stories do. */
  .table:has(#spot-8) .story:not(:has(button)) { display: none }

  .census ul { grid-template-columns: 1fr 1fr; column-gap: 0.6rem }
  .entry { gap: 0.3rem; min-height: 3.2rem; padding: 0 }
  .census li { border: none }
  .census .tip { display: none }
  .entry .words { line-height: 1.1 }
  .entry b { font-size: 0.78rem }
  .entry small { font-size: 0.72rem }
  .likeness { --height: 2.9rem }
  .mark { width: 1.7rem; height: 1.7rem; font-size: 0.68rem }
  .advice { font-size: 0.85rem }
  .street { --slots: max(var(--marchers), 4) }
}

/* The words say all that the marks do, and on the narrowest phones they need the room. */
@media (max-width: 23rem) {
  .mark { display: none }
}

/* A phone on its side keeps the two columns, and makes both smaller. */
@media (max-height: 32rem) and (min-width: 40.01rem) {
  .masthead { padding-block: 0.3rem 0 }
  .table { grid-template-columns: minmax(0, 1fr) 17rem; align-items: start; gap: 1rem }
  .cloth-mat { --tile: calc((100dvh - 90px) / var(--rows)) }
  .notebook { gap: 0.3rem; padding: 0.6rem 0.8rem }
  .notebook h2 { font-size: 1.1rem }
  .masthead h1 { font-size: 1.2rem }
  .table:has(#spot-4) .story:not(:has(button)), .census .tip { display: none }
  .likeness { --height: 2.3rem }
  .mark { width: 1.9rem; height: 1.9rem; font-size: 0.75rem }
  .entry { padding: 0 }
  .entry b { font-size: 0.85rem }
}

/* These buttons keep their words for screen readers. */
@media (max-width: 46rem) {
  .label { position: absolute; width: 1px; height: 1px; overflow: hidden; clip-path: inset(50%) }
  .page button:has(> .label) { width: 2.6rem; padding: 0 }
  .masthead nav, .controls { gap: 0.3rem }
  .page .controls button { font-size: 0.85rem }
  .page .controls button:not(:has(> .label)) { padding-inline: 0.5rem }
  .controls { --hint-width: 4.8rem }
}
