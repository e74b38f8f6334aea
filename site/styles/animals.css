/* Each animal has a coat, a darker trim and a pale belly. */
.owl { --coat: #a583c7; --trim: #7a5aa3; --pale: #f7efff }
.pig { --coat: #f9b4c2; --trim: #ee8aa2; --pale: #fdd9e0 }
.goat { --coat: #fffdf8; --trim: #b9b2a8; --pale: #fff }
.fish { --coat: #5db7ea; --trim: #2c83c4; --pale: #eaf8ff }
.cat { --coat: #f8a541; --trim: #c96c1c; --pale: #fff3dc }
.frog { --coat: #8bcb58; --trim: #54983a; --pale: #eef7c4 }

.half, .handkerchief { stroke: var(--ink); stroke-width: 2; stroke-linejoin: round; stroke-linecap: round }
.coat { fill: var(--coat) }
.trim { fill: var(--trim) }
.pale { fill: var(--pale) }
.gold { fill: #ffc93c }
.horn { fill: #d9a866 }
.hoof { fill: #6b5048 }
.lips { fill: #f58a8a }
.cloth { fill: var(--red) }
.flat { stroke: none }
.ink { fill: var(--ink); stroke: none }
.glint { fill: #fff; stroke: none }
.blush { fill: #f2708a; opacity: 0.55; stroke: none }
.inner-ear { fill: #f9b4c2; stroke: none }
.line { fill: none; stroke-width: 1.8 }
.marking { fill: none; stroke: var(--trim); stroke-width: 2.6 }
.scales { fill: none; stroke: var(--pale); stroke-width: 2.4 }
.curl { fill: none; stroke: #d9627f; stroke-width: 3.4 }
.warts { stroke: var(--trim); stroke-width: 4.5 }
.spots { stroke: #fff; stroke-width: 3 }

.eye-open, .awake .eye-shut { display: none }
.awake .eye-open { display: inline }

/* A creature stretches as it wakes, and again now and then. `--pace` keeps them out of step. */
.awake { --nap: calc(9s + var(--pace, 0) * 1.3s) }
.awake .eye-open { animation: blink calc(var(--nap) / 2.6) 0.2s infinite }
.rim.awake .half { animation: stretch var(--nap) 0.25s infinite }
.rim.awake .arm { animation: reach var(--nap) 0.25s infinite }
.rim.awake .tail { animation: wag var(--nap) 0.25s infinite }

@keyframes blink { 0%, 6%, 26%, 32%, 100% { scale: 1 1 } 3%, 29% { scale: 1.1 0.08 } }
@keyframes stretch { 0%, 13%, 100% { scale: 1 1 } 4%, 7% { scale: 0.93 1.16 } 10% { scale: 1.05 0.95 } }
@keyframes reach { 0%, 12%, 100% { rotate: 0deg } 4%, 7% { rotate: -48deg } }
@keyframes wag { 0%, 14%, 100% { rotate: 0deg } 3%, 9% { rotate: 12deg } 6%, 12% { rotate: -12deg } }

@media (prefers-reduced-motion: reduce) {
  *, ::before, ::after { animation: none !important; transition: none !important }
}
