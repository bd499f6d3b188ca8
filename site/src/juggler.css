.trail {
  fill: none;
  stroke: var(--tint);
  stroke-width: 5;
  opacity: 0.85;
}
