/* Each animal has a coat, a darker trim and a pale belly. */
.owl { --coat: #a583c7; --trim: #7a5aa3; --pale: #f7efff }
.pig { --coat: #f9b4c2; --trim: #ee8aa2; --pale: #fdd9e0 }
.goat { --coat: #fffdf8; --trim: #b9b2a8; --pale: #fff }
.fish { --coat: #5db7ea; --trim: #2c83c4; --pale: #eaf8ff }
.cat { --coat: #f8a541; --trim: #c96c1c; --pale: #fff3dc }
.frog { --coat: #8bcb58; --trim: #54983a; --pale: #eef7c4 }

.half, .handkerchief { stroke: var(--ink); stroke-width: 2; stroke-linejoin: round; stroke-linecap: round }
.coat { fill: var(--coat) }
.trim { fill: var(--trim) }
.pale { fill: var(--pale) }
.gold { fill: #ffc93c }
.horn { fill: #d9a866 }
.hoof { fill: #6b5048 }
.lips { fill: #f58a8a }
.cloth { fill: var(--red) }
.flat { stroke: none }
.ink { fill: var(--ink); stroke: none }
.glint { fill: #fff; stroke: none }
.blush { fill: #f2708a; opacity: 0.55; stroke: none }
.inner-ear { fill: #f9b4c2; stroke: none }
.line { fill: none; stroke-width: 1.8 }
.marking { fill: none; stroke: var(--trim); stroke-width: 2.6 }
.scales { fill: none; stroke: var(--pale); stroke-width: 2.4 }
.curl { fill: none; stroke: #d9627f; stroke-width: 3.4 }
.warts { stroke: var(--trim); stroke-width: 4.5 }
.spots { stroke: #fff; stroke-width: 3 }

.eye-open, .awake .eye-shut { display: none }
.awake .eye-open { display: inline }
