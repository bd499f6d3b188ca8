.trail {
  fill: none;
  stroke: var(--tint);
  stroke-width: 5;
  opacity: 0.85;
}

text { fill: var(--ink); font-weight: 800; text-anchor: middle; dominant-baseline: central }

.call path { fill: var(--tint) }
.call text { font-size: 42px }
