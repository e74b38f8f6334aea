/* The tiles lie on a spotted handkerchief, which is as large as the window has room for. */
.cloth-mat {
  --hem: clamp(9px, 1.8vw, 22px);
  --all-but-tiles: calc(
    62px /* the masthead */
    + 44px /* the hems, at their widest */
    + 87px /* the advice and the buttons */
    + 61px /* the gaps and padding round those, and 17 to spare */
  );
  --tile: clamp(96px, (100dvh - var(--all-but-tiles)) / var(--rows), 330px);
  width: min(100%, var(--tile) * var(--columns) + 2 * var(--hem));
  padding: var(--hem);
  border-radius: calc(var(--hem) + 12px);
  background:
    radial-gradient(#fff 17%, transparent 20%) 0 0 / 22px 22px,
    radial-gradient(#fff 17%, transparent 20%) 11px 11px / 22px 22px,
    var(--red);
  box-shadow: 0 0 0 2px var(--dark-red), 0 14px 26px -8px #2b4a2a80;
}

.board {
  position: relative;
  aspect-ratio: var(--columns) / var(--rows);
  border-radius: 14px;
  background: #8a4a3c;
  box-shadow: 0 0 0 3px #8a4a3c;
  user-select: none;
  -webkit-user-select: none;
}

.tile {
  position: absolute;
  inset: 0 auto auto 0;
  display: block;
  width: calc(100% / var(--columns));
  height: calc(100% / var(--rows));
  padding: 0;
  border-radius: 8%;
  background: none;
  translate: calc(var(--column) * 100% + var(--dx, 0px)) calc(var(--row) * 100% + var(--dy, 0px));
  touch-action: none;
  transition: translate 0.26s cubic-bezier(0.3, 0.9, 0.4, 1);
  cursor: pointer;
  -webkit-tap-highlight-color: transparent;
}

.tile > svg {
  display: block;
  width: 100%;
  height: 100%;
  overflow: visible;
  pointer-events: none;
  transition: rotate 0.26s cubic-bezier(0.3, 1.25, 0.5, 1), scale 0.15s;
}

.tile:hover, .tile:focus { z-index: 1 }
.tile:focus-visible { outline: 4px solid #1f5fa8; outline-offset: -4px }
.card-face { fill: #fdf0d2; stroke: #e2c795; stroke-width: 1.5 }
.tile:hover .card-face { fill: #fff7e2 }
.stitches { stroke: #e6cfa2; stroke-width: 2; stroke-dasharray: 5 6; stroke-linecap: round }
.rivet { fill: #e6cfa2 }

.tile.lifted { z-index: 3; transition: none; cursor: grabbing }
.tile.picked { z-index: 2 }
.tile:is(.lifted, .picked) > svg { scale: 1.06; filter: drop-shadow(0 8px 8px #3d2b2e80) }
.tile.target > svg { scale: 0.88 }
.tile:is(.picked, .target) .card-face { fill: #e6f3ff; stroke: #2c83c4; stroke-width: 5 }

/* A pin sits in a corner, where no animal reaches, and doesn't turn with its tile. */
.tile.pinned .card-face { fill: #e9e0f7; stroke: #5b3a9e; stroke-width: 5 }

.pin {
  position: absolute;
  inset: 2% 2% auto auto;
  display: grid;
  place-items: center;
  width: 21%;
  height: 21%;
  border-radius: 50%;
  color: #fff;
  background: #5b3a9e;
  pointer-events: none;
}

.pin svg { width: 72%; height: 72%; fill: currentColor; rotate: 35deg }

/* A half that isn't joined hangs back from the edge, so two heads or two bodies never touch. */
.rim:not(.awake) { translate: 0 7px; scale: 0.86 }
.rim.dimmed { opacity: 0.2 }

.halo { fill: #c5ecc4; stroke: #57a865; stroke-width: 2.5; animation: appear 0.3s 0.15s backwards }
.unwanted .halo { fill: #ffd3c4; stroke: var(--red); stroke-dasharray: 7 6 }
.rim .handkerchief { animation: pop 0.3s 0.2s backwards }

@keyframes appear { from { opacity: 0 } }
@keyframes pop { from { scale: 0 } 70% { scale: 1.2 } }

.hint { position: absolute; z-index: 2; inset: 0; width: 100%; height: 100%; pointer-events: none }
.hint path { fill: none; stroke-linecap: round; stroke-linejoin: round }
.hint text { fill: var(--ink); font: 700 17px var(--font-sans); text-anchor: middle }
.hint-frame { fill: none; stroke: #ffb400; stroke-width: 7; animation: glow 0.9s infinite alternate }
.hint-badge { fill: #ffd24a; stroke: var(--ink); stroke-width: 2.5 }
.hint-arrow { stroke: var(--ink); stroke-width: 3 }
.hint-trail { stroke: #ffd24a; stroke-width: 11 }
.hint-dots { stroke: var(--ink); stroke-width: 4; stroke-dasharray: 0 10 }

@keyframes glow { to { opacity: 0.45 } }

/* A new board arrives with a sneeze, which throws its tiles out from the middle. */
.tile > svg { animation: scatter 0.7s 0.1s cubic-bezier(0.2, 1.3, 0.5, 1) backwards }

.atchoo {
  position: absolute;
  z-index: 4;
  inset: 0;
  display: grid;
  place-items: center;
  color: #fff;
  font: italic 700 clamp(42px, 9vw, 96px) var(--font-heading);
  -webkit-text-stroke: 0.16em var(--dark-red);
  paint-order: stroke;
  opacity: 0;
  pointer-events: none;
  animation: atchoo 1s ease-out;
}

@keyframes scatter {
  from {
    transform:
      translate(
        calc(((var(--columns) - 1) / 2 - var(--column)) * 100%),
        calc(((var(--rows) - 1) / 2 - var(--row)) * 100%)
      )
      rotate(calc(var(--column) * 70deg - var(--row) * 110deg - 50deg))
      scale(0.3);
  }
}

@keyframes atchoo {
  from { opacity: 1; scale: 0.3; rotate: -14deg }
  20%, 65% { opacity: 1; scale: 1; rotate: -6deg }
  to { scale: 1.3; rotate: -6deg }
}
