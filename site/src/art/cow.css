.coat-agnes { --coat: #fffdf7; --marking: #3b3638; --ear: #3b3638; }
.coat-bramble { --coat: #57505a; --marking: #fffdf7; --muzzle: #a99aa0; --eyelid: #fffdf7; }
.coat-custard { --coat: #fdf0bd; --marking: #f0cd6c; }
.coat-duchess { --coat: #fffdf7; --marking: #a8613f; --ear: #a8613f; }
.coat-ember { --coat: #e58a3c; --marking: #c2641f; --muzzle: #f3c9a0; }
.coat-fig { --coat: #9aa3c0; --marking: #e6e9f3; --muzzle: #dcc6d2; }
.coat-gertie { --coat: #a8452f; --marking: #fffdf7; --face: #fffdf7; }
.coat-hazel { --coat: #c59b68; --marking: #94693e; --muzzle: #f1e3cb; }

.coat { fill: var(--coat); }
.marking { fill: var(--marking); }
.face { fill: var(--face, var(--coat)); }
.ear { fill: var(--ear, var(--coat)); }
.muzzle { fill: var(--muzzle, #f5bdb4); }
.horn { fill: #f6ead0; }
.eye-whites { stroke: #fffdf7; stroke-width: 6; }
.eyes { stroke: #2a2020; stroke-width: 4; }
.eyelids { fill: none; stroke: var(--eyelid, var(--ink)); }

.portrait { width: var(--portrait, 2.6rem); height: auto; flex: none; }

.trunk, .head { transition: translate 0.35s, rotate 0.35s; }
.head { translate: 29px -33px; scale: 1.08; }
.tail { transform-origin: -36px -26px; animation: swish 7s var(--offbeat) infinite; }
.leg { transform-box: fill-box; transform-origin: top; }

:is(.pose-lying, .pose-sleeping) .leg { visibility: hidden; }
:is(.pose-lying, .pose-sleeping) .trunk { animation: breathe 2.4s var(--offbeat) infinite alternate; }
:is(.pose-walking, .pose-grazing, .pose-grooming, .pose-indoors) .trunk { translate: 0 -15px; }
:is(.pose-walking, .pose-grazing, .pose-grooming, .pose-indoors) .tucked { display: none; }

.pose-lying .head { animation: look-about 4s var(--offbeat) ease-in-out infinite alternate; }
.pose-sleeping .head { translate: 31px -19px; rotate: 14deg; }
.pose-walking .leg { animation: stride 0.26s ease-in-out infinite alternate; }
.pose-walking .leg:nth-of-type(even) { animation-direction: alternate-reverse; }
.pose-grazing .head { translate: 36px -4px; animation: look-about 0.3s infinite alternate; }
.pose-grooming .head { translate: 42px -28px; animation: stride 0.45s infinite alternate; }

@keyframes breathe {
  to { scale: 1 1.035; }
}

@keyframes look-about {
  from { rotate: -5deg; }
  to { rotate: 5deg; }
}

@keyframes stride {
  from { rotate: -17deg; }
  to { rotate: 17deg; }
}

@keyframes swish {
  0%, 84%, 92%, 100% { rotate: 0deg; }
  88%, 96% { rotate: 45deg; }
}
