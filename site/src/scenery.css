.backdrop { fill: var(--backdrop) }
.boards { fill: #6e4429 }
.seam { stroke: #4f2f1c; stroke-width: 2 }
.pool { fill: #ffe2a0; opacity: 0.25 }
.apron { fill: #4a1d24 }
.lamp { fill: #b8862c }
.swag { fill: var(--velvet) }
.fold { fill: none; stroke: #741020; stroke-width: 4 }
.braid { fill: none; stroke: var(--gold); stroke-width: 4; stroke-linecap: round }
.fringe { stroke: var(--gold); stroke-width: 16; stroke-dasharray: 3 }

text { text-anchor: middle }

.height-line line { stroke: var(--tint); stroke-width: 2; stroke-dasharray: 2 8; opacity: 0.5 }
.height-line text { fill: var(--tint); font-size: 25px; font-weight: 700; dominant-baseline: central }

.curtain { translate: 0 -640px; transition: translate 0.9s ease-in-out }
.curtain.down { translate: 0 0; transition: translate 0.55s cubic-bezier(0.4, 0, 0.7, 1) }
.sign { fill: var(--cream); stroke: var(--gold); stroke-width: 8 }
.sign-small { fill: var(--velvet); font: 700 20px var(--font-heading); letter-spacing: 6px }
.sign-large { fill: var(--ink); font: italic 700 38px var(--font-heading) }

.audience { fill: #12080f }

@media (max-width: 52rem) {
  .height-line line { stroke-width: 3; stroke-dasharray: 4 9; opacity: 0.6 }
  .height-line text { font-size: 30px }
}

@media (prefers-reduced-motion: no-preference) {
  .cheering .spectator { animation: cheer 0.28s ease-out 14 alternate }
}

@media (prefers-reduced-motion: reduce) {
  .curtain, .curtain.down { transition: none }
}

@keyframes cheer { to { translate: 0 -14px } }
