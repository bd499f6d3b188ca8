.controls { display: flex; flex: none; gap: 0.3rem }

button { border: 1px solid #6b4626; background: #2a121b; color: #e6cfa0 }
button:hover { background: #451c29 }
button:focus-visible { outline: 2px solid var(--gold); outline-offset: 2px }
button[aria-pressed="true"] { background: var(--gold); color: var(--ink) }
