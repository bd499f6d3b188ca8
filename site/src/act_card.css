.prize { --roses-width: 9rem; margin-top: auto }
.prize figcaption { color: inherit; font: italic 1.1rem var(--font-heading) }

/* On a phone, some of the card comes up ahead of its place, and this stays above it. */
@media (max-width: 52rem) {
  hgroup { order: -3 }
}
