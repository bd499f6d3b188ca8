.offerings div { display: flex; justify-content: center; gap: 0.5rem }
.offerings svg { width: 4rem; min-width: 0; border-radius: 50%; background: var(--backdrop) }
.offerings figcaption { margin-top: 0.6rem; color: inherit; font: italic 1.1rem/1.3 var(--font-heading); text-wrap: balance }

.steps { display: grid; gap: 0.6rem; margin: 0; padding-left: 1.4rem }
.steps li::marker { color: var(--velvet); font-weight: 700 }

.countdown { margin-top: auto; text-align: center }
.countdown progress { width: 100% }
.countdown + .actions { margin-top: 0 }
