/* The page is as wide as lets the whole stage fit in the window's height. */
main {
  display: grid;
  grid-template-columns: minmax(0, 1fr);
  gap: 0.9rem;
  width: min(100%, max(62rem, (100dvh - 9.2rem) * 8 / 7 + 28.5rem), 92rem);
  margin: 0 auto;
  padding: 0.9rem 1rem;
  background: none;
}

.marquee { display: flex; align-items: center; justify-content: space-between; gap: 0.5rem }

h1 {
  margin: 0;
  color: var(--gold);
  font: italic 700 clamp(1.15rem, 4.6vw, 2.2rem) / 1.1 var(--font-heading);
  text-shadow: 0 2px 0 #6b2a12;
}

.house { display: grid; grid-template-columns: minmax(0, 1fr) 25rem; gap: 1.5rem; margin: 0; padding: 0 }
.stage-frame { align-self: start }

@media (max-width: 52rem) {
  main { max-width: 36rem; padding: 0.7rem }
  .house { grid-template-columns: minmax(0, 1fr); gap: 0.9rem }
}
