.key { display: grid; grid-template-columns: auto auto; justify-content: center; gap: 0.35rem 0.7rem; margin: 0.3rem 0 }
.key dt { display: flex; justify-content: end; gap: 0.2rem; margin: 0 }
.key dd { margin: 0 }
.key span { width: 1.5rem; border-radius: 50%; background: var(--tint); color: var(--ink); font-weight: 700; line-height: 1.5rem; text-align: center }

.countdown { margin-top: auto; text-align: center }
.countdown progress { width: 100% }
.countdown + :global(.actions) { margin-top: 0 }

/* On a phone, the countdown stays above the button, which playbill.css brings up. */
@media (max-width: 52rem) {
  .countdown { order: -2 }
}

/* Forced colors paint over any background that isn't one of the system's own. */
@media (forced-colors: active) {
  .countdown progress { height: 0.6rem; border: 1px solid; appearance: none }
  .countdown progress::-webkit-progress-bar { height: 100% }
  .countdown progress::-webkit-progress-value { height: 100%; border-radius: 0; background: CanvasText }
  .countdown progress::-moz-progress-bar { background: CanvasText }
}
