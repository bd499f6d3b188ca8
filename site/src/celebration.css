.cord { fill: none; stroke: var(--cream); stroke-width: 2 }
.flag, .confetti { fill: var(--tint) }
.firework { stroke: var(--tint); stroke-width: 4; stroke-linecap: round }

.cup path { fill: var(--gold); stroke: #8a6424; stroke-width: 2 }
.cup .handles { fill: none; stroke: var(--gold); stroke-width: 7 }
.cup text { fill: var(--velvet); font: 700 38px var(--font-heading); text-anchor: middle }

@media (prefers-reduced-motion: reduce) {
  .firework, .confetti { visibility: hidden }
}
