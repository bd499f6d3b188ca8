form { display: contents }

.average { font-size: 0.95rem }
.average b { color: var(--ink) }
