p { margin: 0 }

.tools { display: grid; grid-template-columns: repeat(6, 1fr); gap: 0.3rem; margin: 0; padding: 0; border: 0 }
.tools label {
  position: relative;
  display: grid;
  grid-column: span 2;
  grid-template-columns: 1fr;
  place-items: center;
  align-content: center;
  min-block-size: 2.4rem;
  margin: 0;
  border-radius: 10px;
  background: #8882;
  font-weight: 600;
}
.tools label:nth-child(n + 7) { grid-column: span 3 }
.tools label.chosen { background: #2f6b45; color: #fff }
.tools label:has(:focus-visible) { outline: 3px solid #1b2759; outline-offset: 1px }
.tools input { position: absolute; inset: 0; inline-size: 100%; block-size: 100%; margin: 0; opacity: 0; cursor: pointer }

/* These keep their heights, so that nothing below them jumps. */
.options { display: flex; gap: 0.6rem; align-items: center; min-block-size: 4.2rem }
.options label { flex: 1; margin: 0 }
.said { min-block-size: 3lh }
.refused { color: #a8261c; font-weight: 600 }
#readiness { min-block-size: 2lh; color: #1d6b35; font-weight: 600 }
#readiness.unready { color: #8a5300 }

.title { display: grid; grid-template-columns: auto 1fr; gap: 0.1rem 0.6rem; align-items: center }
.title small { grid-column: 1 / -1; justify-self: end }

.keys { font-size: 0.85rem }

/* On a phone, a refusal comes straight after the map, where it can be seen. */
@media (max-width: 52rem) {
  .said { order: -1 }
}
