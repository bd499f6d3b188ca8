/* On a phone, some of the card comes up ahead of its place, and this stays above it. */
header { display: grid; grid-template-columns: minmax(0, 1fr) auto; align-items: center; gap: 0.4rem 0.8rem; order: -3 }
hgroup { grid-column: 1 / -1 }

.route {
  display: flex;
  justify-content: space-between;
  background: linear-gradient(#8a6424, #8a6424) center / 100% 1px no-repeat;
}

.route span { width: 0.6rem; height: 0.6rem; border: 1px solid #8a6424; border-radius: 50%; background: var(--cream) }
.route .won { border-color: var(--velvet); background: var(--velvet) }
.route .here { outline: 2px solid var(--velvet); outline-offset: 1px }

.chances { display: flex; align-items: center; min-width: 9.6rem; font-size: 0.85rem; font-weight: 700 }
.chances span { display: flex; color: var(--velvet) }
.chances span:last-of-type { margin-right: 0.3rem }
.chances span:not(.spent) :global(svg) { fill: currentColor }

.length { display: flex; align-items: center; justify-content: space-between; margin: 0; padding: 0; border: 0; font-weight: 700 }
.length + :global(.arcs) { --rung: 1.85rem }

.ending { margin-top: auto }
.triumph { color: var(--velvet) }

@media (max-width: 24rem) {
  .route span { width: 0.45rem; height: 0.45rem }
}

@media (forced-colors: active) {
  .route .won { background: CanvasText }
}
