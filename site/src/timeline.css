.timeline { display: block; flex: none; width: 100%; border-radius: 10px; background: var(--backdrop) }

.now { stroke: #fff2; stroke-width: 14 }
.flight { fill: none; stroke: var(--tint); stroke-width: 2.5 }

circle { fill: var(--tint) }
text { fill: #fff; font-size: 12px; font-weight: 700; text-anchor: middle; dominant-baseline: central }

.count { fill: #b9b6cc; font-weight: 400 }
.gap circle { fill: var(--backdrop); stroke: #b9b6cc; stroke-dasharray: 3 2 }
.fall circle { fill: #e5323f; stroke: #fff }
.fall text { font-size: 17px }
