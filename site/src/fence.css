.fence {
  display: grid;
  grid-template-columns: repeat(4, auto);
  gap: 0 0.4rem;
  margin-block-end: 0.5rem;
  padding: 0.35rem 0.5rem 0.5rem;
  border-radius: 18px;
  background: var(--paper);
}

p { display: flex; grid-column: 1 / -1; gap: 0.5rem; justify-content: center; margin: 0 }
.size { font-variant-numeric: tabular-nums }

.fence-side { display: grid; grid-template-columns: 1fr 1fr; gap: 0 2px; align-items: center; text-transform: capitalize }
.fence-side span { grid-column: 1 / -1; font-size: 0.85rem; text-align: center }

button { min-inline-size: 0; min-block-size: 2.4rem; padding: 0; text-transform: inherit; touch-action: manipulation }

@media (min-width: 76rem) {
  .fence { grid-template-columns: 15rem repeat(4, auto); gap: 0.75rem; align-items: center; padding: 0.3rem 1rem }
  p { grid-column: auto; justify-content: start }
  .fence-side { grid-template-columns: auto 2.6rem 2.6rem; justify-content: end }
  .fence-side span { grid-column: auto; padding-inline-end: 0.3rem }
}
