.prize { --roses-width: 9rem; margin-top: auto }
.prize figcaption { color: inherit; font: italic 1.1rem var(--font-heading) }
