.figure { display: block; overflow: hidden; --ink: #33201a; --shade: color-mix(in srgb, var(--skin) 78%, #7a2c18) }

.marsh { --skin: #f5d2bb; --hair: #cfcad6; --coat: #8d3f7c }
.bagshot { --skin: #eeb596; --hair: #f4efe6; --coat: #c2402f }
.okoye { --skin: #96603f; --hair: #261a19; --coat: #dda02c }
.pym { --skin: #f3cfae; --hair: #b95a26; --coat: #4272b3 }
.zhou { --skin: #edc79d; --hair: #1d1a24; --coat: #2b9c98 }
.rao { --skin: #bb8355; --hair: #b9b6b2; --coat: #94794f }

.chair { fill: #5c1622; stroke: #b98f43; stroke-width: 6 }
.stud { fill: #b98f43 }
.skin { fill: var(--skin) }
.neck, .nose { fill: var(--shade) }
.hand .skin { stroke: var(--shade); stroke-width: 1.5 }
.coat { fill: var(--coat) }
.sleeve { fill: color-mix(in srgb, var(--coat) 78%, #140a14) }
.cuff, .white, .puffs { fill: #fffaf0 }
.cheek { fill: #e2503c; opacity: .18 }
.pupil, .gape { fill: var(--ink) }
.bow { fill: #d9483b }
.line { fill: none; stroke: var(--ink); stroke-width: 2.6; stroke-linecap: round }
.glasses { fill: #ffffff30; stroke: #f0c75e; stroke-width: 3 }
.chain { fill: none; stroke: #f0c75e; stroke-width: 2.5; stroke-dasharray: 4 2 }
.case { fill: #fffaf0; stroke: #f0c75e; stroke-width: 4.5 }

/* Everything eases from one pose to the next. */
.figure * { transition: .28s ease-out; transition-property: rotate, translate, scale, opacity }
.eyes, .brow, .lips, .gape, .nose, .ear, .bow, .glasses, .hat, .watch { transform-box: fill-box; transform-origin: center }
.head { transform-origin: 130px 145px; transform: translateY(4px) }
.lids, .gape, .watch, .puffs, .finger { opacity: 0 }
.eyes { animation: blink 5s infinite }
:is(.marsh, .pym) .eyes { animation-duration: 3.7s }
:is(.okoye, .rao) .eyes { animation-duration: 4.3s }

.lips { vector-effect: non-scaling-stroke }
.pleased .lips { scale: 1.35 2.2 }
.pleased .brow { translate: 0 -3px }
.cross .lips { scale: 1 -1.3 }
.cross .brow.left { rotate: 22deg }
.cross .brow.right { rotate: -22deg }
.cross .cheek { opacity: .45 }

:is(.doing-nose, .doing-ear, .doing-hat) .body > .arm .finger { opacity: 1 }
:is(.doing-nose, .doing-ear) .body > .arm .hand, .doing-tie .hand { animation: rub .22s .25s 4 }
.doing-nose .nose, .doing-ear .ear, .doing-tie .bow { animation: rub .22s .25s 4 }
.doing-nose .pupil:nth-of-type(1) { translate: 3px 2px }
.doing-nose .pupil:nth-of-type(2) { translate: -3px 2px }
.doing-ear .head { rotate: 7deg }
.doing-ear .pupil { translate: 3px -2px }
.doing-tie .head { translate: 0 -4px }
.doing-tie .bow { scale: 1.25 }
.doing-hat .hat { translate: 10px -14px; rotate: 14deg }
.doing-glasses .glasses { translate: 0 92px; animation: fold .5s .35s both }
.doing-glasses .pupil { translate: 0 3px }
.doing-watch .watch { opacity: 1; transition-delay: .15s }
.doing-watch .head { rotate: 6deg }
.doing-watch .pupil { translate: 3px 2px }

:is(.doing-cough, .doing-yawn) :is(.eyes, .lips) { opacity: 0 }
:is(.doing-cough, .doing-yawn) :is(.lids, .gape) { opacity: 1 }
.doing-cough .gape { scale: .7 .5 }
.doing-cough .head { animation: cough .3s .2s 2 }
.doing-cough .puffs { opacity: .8; translate: -6px; transition-delay: .2s }
.doing-yawn .head { rotate: -6deg }
.doing-yawn .brow { translate: 0 -4px }

@keyframes blink { 0%, 95%, 100% { scale: 1 } 97.5% { scale: 1 .1 } }
@keyframes rub { 25% { rotate: 13deg } 75% { rotate: -13deg } }
@keyframes cough { 40% { translate: 0 7px; rotate: -4deg } }
@keyframes fold { to { scale: .8 1; rotate: -10deg } }
