.picker { inline-size: min(62rem, 100vw - 1rem); max-inline-size: none }

header { display: flex; gap: 0.75rem; align-items: center; margin-block-end: 0.75rem }
h2 { flex: 1; margin: 0; font-family: var(--font-heading); font-size: 1.5rem }

.cards { display: grid; grid-template-columns: repeat(auto-fill, minmax(min(10rem, 45%), 1fr)); gap: 0.5rem }

.site { position: relative; display: grid; gap: 0.15rem; align-content: start; padding: 0.4rem; border-radius: 14px; text-align: start }
.site:hover { background: #8882 }
.site[aria-current="true"] { background: #6c9a5240 }
.site > svg { inline-size: 100%; block-size: auto; aspect-ratio: 4 / 3; border-radius: 10px; pointer-events: none }
.facts { display: flex; align-items: center; justify-content: space-between }

.note {
  position: absolute;
  inset-block-start: 0.7rem;
  inset-inline-start: 0.7rem;
  padding: 0.1rem 0.5rem;
  border-radius: 1rem;
  background: #1b2759;
  color: #ffe9a3;
  font-size: 0.75rem;
  font-weight: 700;
}
