form { display: contents }

/* The arcs aren't disabled, since they have to take the focus and any typing at once. */
.settling { pointer-events: none }

.average { font-size: 0.95rem }
.average b { color: var(--ink); white-space: nowrap }
