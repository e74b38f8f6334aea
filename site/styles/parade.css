/* The creatures leave their seams while they're in the parade. */
.page:has(.parade) .rim.awake > :not(.halo) { opacity: 0; scale: 0.2; transition: opacity 0.5s, scale 0.5s }

dialog.parade {
  inset: auto 0 0;
  width: 100%;
  max-width: none;
  margin: 0;
  padding: 0;
  overflow: hidden auto;
  border: none;
  border-top: 3px solid var(--ink);
  border-radius: 0;
  color: var(--ink);
  background: linear-gradient(#fffaf0 30%, #d6eef8);
  animation: rise 0.6s cubic-bezier(0.2, 0.9, 0.3, 1);
}

dialog.parade::backdrop { background: #3d2b2e20; backdrop-filter: none }
dialog.parade > * { margin-block: 0 }
.bunting { display: block; width: 100%; height: 56px }

.parade header {
  display: flex;
  flex-wrap: wrap;
  align-items: center;
  justify-content: center;
  gap: 0.6rem;
  max-width: 60rem;
  margin-inline: auto;
  padding: 0.2rem 1.25rem;
}

.parade hgroup { flex: 1 1 22rem }
.parade h2 { font-size: clamp(1.3rem, 3vw, 2.1rem); color: var(--ink) }
.parade hgroup p { color: var(--soft-ink); font-size: 1rem }

/* Each marcher goes round a loop that's at least as wide as the window, a slot behind the last. */
.street {
  --width: clamp(6rem, min(15vw, 22vh), 180px);
  --height: calc(var(--width) * 1.34 + 3.6rem);
  --slots: max(var(--marchers), 7);
  --lap: calc(var(--slots) * 2.2s);
  position: relative;
  height: var(--height);
  padding: 0;
  overflow: hidden;
  list-style: none;
  background: linear-gradient(to top, #ecd3a1 5rem, #d2b47c 0 5.2rem, #93c87c 0 6.8rem, transparent 0);
}

.street li {
  position: absolute;
  bottom: 0.7rem;
  left: 0;
  width: var(--width);
  margin: 0;
  animation: march var(--lap) linear infinite;
  animation-delay: calc(var(--lap) * ((var(--place) - var(--marchers) / 2) / var(--slots) - 1.3));
}

.street svg { display: block; overflow: visible }

.street .name { display: flex; justify-content: center; width: max(82%, 5.75rem); line-height: 1.15; text-align: center }
.street b { font-family: var(--font-heading); font-size: clamp(0.75rem, 1.3vw, 1rem) }
.street small { font-size: clamp(0.65rem, 1.1vw, 0.8rem); color: var(--ink) }

.call {
  position: absolute;
  top: 4%;
  right: 52%;
  padding: 0.1rem 0.55rem;
  border: 2px solid var(--ink);
  border-radius: 1rem 1rem 0.2rem;
  background: #fff;
  font-size: 0.8rem;
  font-weight: 700;
  scale: 0;
  transform-origin: bottom right;
  animation: call 5s calc(var(--place) * 1.7s + 0.6s) infinite;
}

.prop { stroke: var(--ink); stroke-width: 2; stroke-linejoin: round; stroke-linecap: round }
.pole { stroke-width: 3.5 }
.laces { fill: none; stroke: #fff }
.shadow { fill: #3d2b2e26 }

.marching { --pace: var(--place); --step: 0.42s }
.marching .bounce { animation: bounce var(--step) calc(var(--place) * -0.14s) ease-out infinite alternate }
.marching .head, .marching .tail { animation: nod calc(var(--step) * 2) ease-in-out infinite alternate }
.marching .leg { animation: step var(--step) ease-in-out infinite alternate }
.marching .left-hand .leg { animation-direction: alternate-reverse }
.marching .left-hand .arm { animation: wave var(--step) ease-in-out infinite alternate }

@keyframes rise { from { translate: 0 100% } }
@keyframes march {
  from { translate: -100% }
  to { translate: max(100vw, (var(--slots) - 1) * var(--width)) }
}
@keyframes call { 0%, 30%, 100% { scale: 0 } 4%, 26% { scale: 1 } }
@keyframes bounce { to { translate: 0 -7px } }
@keyframes nod { from { rotate: -5deg } to { rotate: 5deg } }
@keyframes step { to { translate: 2px -8px; rotate: -14deg } }
@keyframes wave { from { rotate: -10deg } to { rotate: -55deg } }

@media (prefers-reduced-motion: reduce) {
  .street { display: flex; align-items: end; justify-content: safe center; overflow-x: auto }
  .street li { position: relative; flex: none }
}
