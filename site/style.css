@import "stet/look";

@palette { color: #a01c2e; gray: warm }

:root {
  --font-heading: "Iowan Old Style", "Palatino Linotype", Palatino, Georgia, "Liberation Serif", serif;
  --night: #170c14;
  --backdrop: #1a1c3d;
  --gold: #e8b84e;
  --cream: #fbf1da;
  --ink: #2b1719;
  --velvet: #a01c2e;
}

body {
  min-height: 100dvh;
  background: radial-gradient(ellipse at 40% 30%, #3a1622, var(--night) 75%) var(--night);
}

/* Each height has one color, on the stage and off it. */
.height-0 { --tint: #b9b6cc }
.height-1 { --tint: #ff8a8a }
.height-2 { --tint: #ffab52 }
.height-3 { --tint: #ffe05c }
.height-4 { --tint: #86e07c }
.height-5 { --tint: #5fd4f0 }
.height-6 { --tint: #a5a4ff }
.height-7 { --tint: #f79af0 }
