.program { display: flex; gap: 0.4rem; margin: 0; overflow: visible; border: 0; box-shadow: none }

.program :global([role="tab"]) {
  --roses-width: 3.1rem;

  display: flex;
  flex: 1 1 auto;
  flex-wrap: wrap;
  align-items: center;
  justify-content: center;
  gap: 0.1rem 0.4rem;
  min-width: 0;
  min-height: 2.6rem;
  margin: 0;
  padding: 0.2rem;
  border: 1px solid #6b4626;
  border-radius: 8px;
  background: #2a121b;
  box-shadow: none;
  color: #e6cfa0;
}

.program :global([role="tab"]:hover) { background: #451c29 }
.program :global([role="tab"][aria-selected="true"]) { border-color: var(--gold); background: var(--cream); color: var(--ink) }
.program :global([role="tab"]:focus-visible) { outline: 2px solid var(--gold); outline-offset: 2px }
.program :global(.rose-row) { margin: 0 }

/* An unwon rose is outlined in the color of its ticket's name, so it shows on dark and on cream. */
.program :global(.rose-row .missing) { opacity: 0.7; filter: none }
.program :global(.rose-row .missing path) { fill: none; stroke: currentColor; stroke-width: 1px; vector-effect: non-scaling-stroke }

.ticket-name { font: 700 0.95rem var(--font-heading) }
.record { min-width: 1.5rem; border-radius: 1rem; background: var(--gold); color: var(--ink); font-size: 0.8rem; font-weight: 700; line-height: 1.3; text-align: center }

@media (max-width: 64rem) {
  .word { font-size: 0 }
}

@media (max-width: 52rem) {
  .program { gap: 0.2rem }
  .program :global([role="tab"]) { --roses-width: 1.8rem; flex: 1 1 0; flex-flow: column; padding: 0 }
}

/* Ten tickets don't fit across a phone. */
@media (max-width: 30rem) {
  .program { display: grid; grid-template-columns: repeat(5, minmax(0, 1fr)) }
  .program :global([role="tab"]) { --roses-width: 2.7rem }
}
