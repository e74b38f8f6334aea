body { background: #93c87c }
h1, h2, h3, p { margin: 0 }
h1, h2 { font-family: var(--font-heading); font-weight: 700 }

.page {
  position: relative;
  isolation: isolate;
  display: grid;
  grid-template: auto 1fr / minmax(0, 1fr);
  min-height: 100dvh;
  color: var(--ink);
  overflow: clip;
  background: linear-gradient(#c4e6f5, #eef7ee 70%);
}

.village { position: absolute; z-index: -1; inset: auto 0 0; width: 100%; height: max(46vh, 26.25vw) }

.masthead {
  display: flex;
  align-items: center;
  justify-content: space-between;
  gap: 0.5rem 1rem;
  width: min(100%, 76rem);
  margin-inline: auto;
  padding: 0.9rem 1.5rem 0.4rem;
}

.masthead h1 { font-size: clamp(1.05rem, 2.6vw + 0.4rem, 1.9rem); line-height: 1.1 }
.masthead nav { display: flex; gap: 0.45rem }
.masthead em { color: var(--dark-red) }

.table {
  display: grid;
  grid-template-columns: minmax(0, 1fr) 23rem;
  align-items: center;
  gap: 2rem;
  width: min(100%, 76rem);
  margin-inline: auto;
  padding: 0.5rem 1.5rem 1.25rem;
}

/* The slide buttons have a place of their own, so nothing moves under a finger when they appear. */
.play-area {
  display: grid;
  grid-template: "board board" "advice slides" minmax(var(--advice-height, 2.8rem), auto) "controls controls" / minmax(0, 1fr) auto;
  place-items: center;
  row-gap: 0.5rem;
}

.cloth-mat { grid-area: board }
.advice { grid-area: advice }
.slides { grid-area: slides }
.controls { grid-area: controls }
