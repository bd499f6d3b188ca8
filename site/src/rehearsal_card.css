header { display: flex; align-items: center; justify-content: space-between }
header ~ :global(.arcs) { --rung: 1.85rem }

.tricks { display: flex; flex-wrap: wrap; gap: 0.3rem }
.tricks button { flex: auto; padding-inline: 0.3rem; font-size: 0.85rem }
.tricks [aria-pressed="true"] { background: var(--velvet); color: #fff }

.story { font-size: 0.95rem }
