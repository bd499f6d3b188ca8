.playbill {
  position: relative;
  display: flex;
  flex-direction: column;
  gap: 0.85rem;
  padding: 1.4rem 1.5rem;
  border-radius: 14px;
  outline: 1px solid #c9a558;
  outline-offset: -8px;
  background: var(--cream);
  color: var(--ink);
}

.offerings div { display: flex; justify-content: center; gap: 0.5rem }
.offerings svg { width: 4rem; min-width: 0; border-radius: 50%; background: var(--backdrop) }
.offerings figcaption { margin-top: 0.6rem; color: inherit; font: italic 1.1rem/1.3 var(--font-heading); text-wrap: balance }

.unsaved, .was-unsaved { font-size: 0.85rem }
.was-unsaved { visibility: hidden }

@media (max-width: 52rem) {
  .playbill { padding: 1.1rem }

  /* The button comes first, so that it's on the screen together with the stage. */
  .offerings ~ :global(.actions) { order: -1 }
}
