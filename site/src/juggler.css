.trail {
  fill: none;
  stroke: var(--tint);
  stroke-width: 5;
  opacity: 0.85;
}

text { fill: var(--ink); font-weight: 800; text-anchor: middle; dominant-baseline: central }

.call path { fill: var(--tint) }
.call text { font-size: 42px }

.burst path { fill: #ffe05c; stroke: #d9302f; stroke-width: 3; stroke-linejoin: round }
.burst text { fill: #b3131f; font-size: 27px; font-style: italic }

.placard rect { fill: var(--cream); stroke: var(--gold); stroke-width: 3 }
.placard .billing { font: italic 700 20px var(--font-heading) }
.throw text { font-size: 24px }
.throw circle { fill: none }
.throw.lit circle { fill: var(--tint) }

@media (max-width: 30rem) {
  .throw text { font-size: 31px }
}
