.notebook {
  display: grid;
  gap: 0.8rem;
  padding: 1.2rem 1.25rem 0.9rem;
  border: 2px solid var(--ink);
  border-radius: 18px;
  background: var(--paper);
  box-shadow: 0 5px 0 #3d2b2e30;
}

.notebook hgroup { display: grid; gap: 0.15rem }
.notebook h2 { font-size: 1.5rem; color: var(--ink) }
.story { font-size: 0.92rem; line-height: 1.4; color: var(--soft-ink) }

/* One tap selects the whole code, where a double click would stop at its hyphen. */
.notebook .puzzle-code {
  justify-self: start;
  font: 600 0.9rem/1.4 ui-monospace, monospace;
  color: var(--ink);
  white-space: nowrap;
  user-select: all;
  -webkit-user-select: all;
}

.eyebrow, .census h3 {
  font: 700 0.75rem/1.4 var(--font-sans);
  letter-spacing: 0.09em;
  text-transform: uppercase;
  color: var(--dark-red);
}

.census header {
  display: flex;
  flex-wrap: wrap;
  align-items: baseline;
  justify-content: space-between;
  column-gap: 0.5rem;
  padding-bottom: 0.3rem;
  border-bottom: 2px solid var(--ink);
}

.census .found { font-size: 0.85rem; font-weight: 700; font-variant-numeric: tabular-nums }
.census ul { display: grid; margin: 0; padding: 0; list-style: none }

.census li { margin: 0; border-bottom: 1px dashed #dccaa8 }
.census .tip { padding-top: 0.5rem; font-size: 0.8rem; color: var(--soft-ink); text-align: center }

.entry { display: flex; align-items: center; gap: 0.7rem; width: 100%; padding: 0.2rem 0.3rem; text-align: start }
button.entry { border-radius: 10px; background: none }
button.entry:hover { background: #fdf0d2 }
button.entry[aria-pressed="true"] { color: inherit; background: #ffe9a8 }
.entry .words { display: grid; flex: 1; min-width: 0; line-height: 1.25 }
.entry b { font-size: 1rem }
.entry small { font-size: 0.85rem; color: var(--soft-ink) }
.entry.exact:not(.forbidden) small { color: var(--green); font-weight: 700 }
.entry.too_many small { color: var(--dark-red); font-weight: 700 }

.likeness {
  --height: clamp(3rem, 7.8vh, 4.6rem);
  position: relative;
  display: grid;
  flex: none;
  place-items: center;
  width: calc(var(--height) * 0.75);
  height: var(--height);
}

.likeness .portrait { position: absolute; width: 100%; height: 100% }
.likeness i { font: italic 700 1.8rem var(--font-heading); color: #a8946f }
.forbidden.exact .portrait { opacity: 0.6 }

/* A creature that mustn't be made is struck out. */
.forbidden .likeness:has(.portrait)::after {
  content: "";
  width: 4px;
  height: 95%;
  border-radius: 2px;
  background: var(--red);
  box-shadow: 0 0 0 1.5px var(--paper);
  rotate: 38deg;
}

.mark {
  display: grid;
  flex: none;
  place-items: center;
  width: 2.4rem;
  height: 2.4rem;
  border: 2px dashed #bfa87c;
  border-radius: 50%;
  font-size: 0.85rem;
  font-weight: 700;
}

.mark svg { width: 1.3em; height: 1.3em; stroke-width: 3.5 }
.exact .mark { border: none; color: #fff; background: var(--green); animation: pop 0.3s }
.exact.forbidden .mark { color: var(--green); background: #dff0d8 }
.too_many .mark { border: none; color: #fff; background: var(--dark-red) }
