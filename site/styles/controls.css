.page button:not(.plain) {
  min-height: var(--button-size);
  border: 2px solid var(--ink);
  border-radius: 999px;
  color: var(--ink);
  background: var(--paper);
  box-shadow: 0 3px 0 #3d2b2e40;
  font-size: 0.95rem;
  font-weight: 700;
}

.page button:not(.plain):hover { background: #ffeec2 }
.page button:not(.plain):active { translate: 0 2px; box-shadow: none }
.page button:not(.plain):disabled { opacity: 0.5; background: var(--paper); box-shadow: none }
.page button:not(.plain).primary { color: #fff; background: #c8402f }
.page button:not(.plain).primary:hover { background: var(--dark-red) }

.controls { display: flex; flex-wrap: wrap; justify-content: center; gap: 0.5rem }
.tools { display: flex }
.page .tools button:not(:last-child) { border-top-right-radius: 0; border-bottom-right-radius: 0 }
.page .tools button:not(:first-child) { border-top-left-radius: 0; border-bottom-left-radius: 0; border-left: none }
.page .tools button[aria-pressed="true"] { color: var(--paper); background: var(--ink) }

.slides { display: flex; gap: 0.2rem; margin-inline-start: 0.4rem }
.slides .right svg { rotate: 90deg }
.slides .bottom svg { rotate: 180deg }
.slides .left svg { rotate: 270deg }

.advice {
  display: grid;
  place-items: center;
  min-height: 2rem;
  padding: 0.2rem 1rem;
  border-radius: 1rem;
  background: #fffaf0d9;
  font-size: 0.95rem;
  line-height: 1.25;
  text-align: center;
}

.page button:not(.plain).hint-button { min-width: var(--hint-width, 6.2rem); background: #ffd24a }
.page button:not(.plain).hint-button:hover { background: #ffc41f }

.text-link { display: inline; color: var(--dark-red); font-weight: 700; text-decoration: underline }
.page button.round { flex: none; width: var(--button-size); padding: 0 }

/* Where --shows-words is 0, a button shrinks to its picture, and keeps its words for screen readers. */
.page { --shows-words: 1 }
.label { max-width: calc(var(--shows-words) * 100vw); overflow: hidden }

.page button:has(> .label) {
  min-width: var(--button-size);
  gap: calc(var(--shows-words) * 0.45em);
  padding-inline: calc(var(--shows-words) * 0.86em);
}

/* In any layout, the buttons below the board have to fit on one line. Undo and Start over lose their
   words first, and then the tools lose their pictures. */
@media (width <= 72rem) {
  .controls { --shows-words: 0 }
}

@media (width <= 30rem), (orientation: landscape) and (width <= 48rem) {
  .tools svg, .controls .primary svg { display: none }
}
