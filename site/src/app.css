.app { min-block-size: 100dvh; padding: 0 1.25rem 1.25rem; background: var(--forest) }
.app.dark { --forest: #0b1026; --paper: #182147; --muted-foreground: #b4b9d9; color: #f1f0f7 }
.app { transition: background-color 1s }

.masthead, main { max-inline-size: 92rem; margin-inline: auto }
.masthead { display: flex; gap: 0.5rem; align-items: center; min-block-size: 4.25rem; color: #fffaf0 }

h1 {
  display: flex;
  flex: 1;
  gap: 0.5rem;
  align-items: center;
  margin: 0;
  color: inherit;
  font-size: clamp(1.1rem, 4.4vw, 1.7rem);
}
h1 img { inline-size: 1.5em }
.masthead :global(button) { background: none; color: inherit; font-weight: 600 }
.masthead :global(button:hover) { background: #fff2 }

main {
  display: grid;
  grid-template-columns: minmax(0, 1fr) 23rem;
  gap: 1.25rem;
  align-items: start;
  padding: 0;
}

.panel {
  position: relative;
  display: grid;
  gap: 0.65rem;
  padding: 1.1rem 1.25rem 1.25rem;
  border-radius: 18px;
  background: var(--paper);
  box-shadow: 0 12px 40px #0006;
}

.about { display: flex; flex-wrap: wrap; gap: 0 0.5rem; align-items: center; justify-content: space-between }
.about button { margin-block-start: 0.3rem }
.about p { inline-size: 100%; margin: 0 }
h2 { margin: 0; font-family: var(--font-heading); font-size: 1.5rem; overflow-wrap: anywhere }
.best { display: flex; gap: 0.3rem; align-items: center; font-size: 0.9rem }

@media (max-width: 52rem) {
  .app { padding: 0 0.4rem 0.75rem }
  .masthead { min-block-size: 3.25rem; gap: 0 }
  main { grid-template-columns: minmax(0, 1fr); gap: 0.5rem }
  .panel { padding: 0.85rem }

  /* The field comes straight after the map, so that both show above a phone's keyboard. */
  .panel > :global(form) { order: -1 }
}
