@import "stet/look";

@palette { color: #a01c2e; gray: warm }

:root {
  --font-heading: "Iowan Old Style", "Palatino Linotype", Palatino, Georgia, "Liberation Serif", serif;
  --font-size: 1rem;
  --night: #170c14;
  --backdrop: #1a1c3d;
  --gold: #e8b84e;
  --cream: #fbf1da;
  --ink: #2b1719;
  --velvet: #a01c2e;
}

body {
  min-height: 100dvh;
  background: radial-gradient(ellipse at 40% 30%, #3a1622, var(--night) 75%) var(--night);
}

/* Each height has one color, on the stage and off it. */
.height-0 { --tint: #b9b6cc }
.height-1 { --tint: #ff8a8a }
.height-2 { --tint: #ffab52 }
.height-3 { --tint: #ffe05c }
.height-4 { --tint: #86e07c }
.height-5 { --tint: #5fd4f0 }
.height-6 { --tint: #a5a4ff }
.height-7 { --tint: #f79af0 }

/* The wording that every card shares. */
hgroup { text-align: center }
h2 { margin: 0; font: 700 1.7rem/1.15 var(--font-heading) }
p, figure { margin: 0 }
figcaption { margin-top: 0.3rem; color: #66504a; font-size: 0.8rem; text-align: center }

.kicker { color: var(--velvet); font-size: 0.75rem; font-weight: 700; letter-spacing: 0.1em; text-transform: uppercase }
.lead { font: 700 1.3rem/1.25 var(--font-heading); text-align: center; text-wrap: balance }
.headline { color: var(--velvet); font-size: 2.1rem; font-style: italic; line-height: 1.1; outline: none }
.aside { color: #66504a; text-align: center; text-wrap: balance }

.steps { display: grid; gap: 0.6rem; margin: 0; padding-left: 1.4rem }
.steps li::marker { color: var(--velvet); font-weight: 700 }

.actions { display: flex; flex-wrap: wrap; gap: 0.5rem; margin: auto 0 0; padding: 0; border: 0 }
.actions button { flex: 1 1 auto; min-height: 2.9rem; font-size: 1rem; transition: opacity 0.2s }
