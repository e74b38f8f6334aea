dialog.panel {
  width: min(58rem, 100vw - 1rem);
  max-width: none;
  padding: clamp(1.5 * var(--gutter), 3vw, 1.6rem);
  border: 2px solid var(--ink);
  border-radius: 20px;
  color: var(--ink);
  background: var(--paper);
}

.panel > header { display: flex; flex-wrap: nowrap; align-items: start; justify-content: space-between; gap: 1rem }
.panel h2 { font-size: min(1.7rem, 11vw) }
.panel hgroup p { color: var(--soft-ink) }
.panel h3 { margin-top: 1.2rem }

.stops {
  display: grid;
  grid-template-columns: repeat(auto-fill, minmax(min(15rem, 100%), 1fr));
  gap: 0.6rem;
  margin: 0.8rem 0 0;
  padding: 0;
  list-style: none;
}

.stops li { margin: 0 }

.stop {
  display: flex;
  align-items: center;
  justify-content: start;
  gap: min(0.7rem, 3.5vw);
  width: 100%;
  min-height: 4.2rem;
  padding: 0.35rem min(0.8rem, 4vw);
  border: 2px solid #e2c795;
  border-radius: 14px;
  background: #fdf0d2;
  text-align: start;
}

.stop.counted { border-color: #8cc896; background: #def3d8 }
.stop:hover, .stop[aria-current="true"] { border-color: var(--ink) }
.stop .portrait { flex: none; width: min(2.9rem, 15vw); height: 4.2rem }
.stop span { display: grid }
.stop small { color: var(--soft-ink); font-size: 0.85rem }
.fresh .stop > svg { width: min(2.9rem, 15vw); height: 1.7rem; color: #2c83c4 }
.stop .star { margin-inline-start: auto }
.star svg { width: min(1.5rem, 8vw); height: 1.5rem; fill: #ffc93c }

.code-box { display: grid; grid-template-columns: minmax(0, 18rem) auto; justify-content: start; gap: 0.4rem 0.6rem; margin-top: 1.2rem }
.code-box input { min-height: 2.6rem; font-family: ui-monospace, monospace }
.code-box button { align-self: end }
.code-box p { grid-column: 1 / -1; scroll-margin-bottom: 1rem; font-size: 0.9rem; color: var(--dark-red) }

.guide {
  display: grid;
  grid-template-columns: repeat(auto-fill, minmax(8.4rem, 1fr));
  gap: 0.6rem;
  margin: 0.8rem 0 0;
  padding: 0;
  list-style: none;
}

.guide li {
  display: grid;
  align-content: start;
  justify-items: center;
  margin: 0;
  padding: 0.6rem 0.4rem;
  border: 2px solid #e2c795;
  border-radius: 14px;
  background: #fdf0d2;
  line-height: 1.25;
  text-align: center;
}

.guide .portrait { height: 6.5rem; margin-bottom: 0.3rem }
.guide b { font-family: var(--font-heading); font-size: 0.95rem }
.guide small { color: var(--soft-ink); font-size: 0.78rem }
.guide p { margin-top: 0.35rem; font-size: 0.82rem; font-style: italic }
.guide .unseen { border-style: dashed; background: none; color: var(--soft-ink) }
.guide .unseen .portrait { filter: brightness(0); opacity: 0.14 }

.lessons, .notes, .key-lists {
  display: grid;
  grid-template-columns: repeat(auto-fit, minmax(min(14rem, 100%), 1fr));
  align-items: start;
  gap: 1rem 2rem;
  margin: 0.8rem 0 0;
  padding: 0;
  list-style: none;
}

.lessons li { display: grid; justify-items: center; gap: 0.2rem; margin: 0; text-align: center }
.lessons svg { height: 10rem }
.notes li { margin: 0 }
.note { margin-top: 0.8rem }
.lessons p, .notes p, .note { font-size: 0.9rem; line-height: 1.35; color: var(--soft-ink) }
.key-lists { font-size: 0.9rem }
.key-lists dl { margin: 0 }
