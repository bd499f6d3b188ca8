.rose-row { display: block; width: var(--roses-width); margin: 0 auto }
.missing { opacity: 0.22; filter: grayscale(1) }

@media (prefers-reduced-motion: no-preference) {
  .thrown-rose { animation: toss 1.3s backwards }
}

@keyframes toss {
  from { translate: -70px 190px; rotate: -720deg; animation-timing-function: ease-out }
  55% { translate: -30px -280px; rotate: -330deg; animation-timing-function: ease-in }
}
