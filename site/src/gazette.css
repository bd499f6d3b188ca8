.gazette { border-radius: 3px; background: #f5eddb; color: var(--ink) }

article { display: grid; gap: 0.9rem; font-family: var(--font-heading) }
h2 { font-size: 1.9rem; text-align: center; text-transform: uppercase; text-wrap: balance }

.masthead { padding-bottom: 0.4rem; border-bottom: 4px double; font-size: 1.5rem; font-style: italic; font-weight: 700; text-align: center }
.column { font-size: 1.1rem }

ul { --roses-width: 4.2rem; margin: 0; padding: 0 }
li { display: flex; align-items: center; margin: 0; padding: 0.25rem 0; border-bottom: 1px dotted #a08d70 }
li span { flex: 1 }
