header { display: flex; align-items: center; justify-content: space-between }
header ~ :global(.arcs) { --rung: 1.85rem }

.tricks { display: flex; flex-wrap: wrap; gap: 0.3rem }
.tricks button { flex: auto; padding-inline: 0.3rem; font-size: 0.85rem }
.tricks [aria-pressed="true"] { background: var(--velvet); color: #fff }

footer { display: flex; flex: 1; flex-direction: column; gap: 0.5rem; outline: none }

.story { font-size: 0.95rem; line-height: 1.35 }

/* Room is kept for the button. If the page's height changed, the arcs could scroll. */
footer :global(.actions) { min-height: 2.9rem }
