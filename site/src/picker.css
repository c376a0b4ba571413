.picker { inline-size: min(62rem, 100vw - 1rem); max-inline-size: none }

header { display: flex; flex-wrap: wrap; gap: 0.5rem 0.75rem; align-items: center; margin-block-end: 0.75rem }
h2 { flex: 1; margin: 0; font-family: var(--font-heading); font-size: 1.5rem }

h3 { margin: 1rem 0.4rem 0.25rem; font-family: var(--font-heading); font-size: 1.2rem }
.shelf { margin: 0; outline: none }
.shelf p { margin: 0 0.4rem }

.bare { display: flex; flex-flow: row wrap; gap: 0.5rem 0.75rem; align-items: end; margin-inline: 0.4rem }
.bare > * { align-self: end; margin: 0 }

.cards { display: grid; grid-template-columns: repeat(auto-fill, minmax(min(10rem, 45%), 1fr)); gap: 0.5rem }

.site { position: relative; display: grid; gap: 0.15rem; align-content: start; padding: 0.4rem; border-radius: 14px; text-align: start }
.site:hover { background: #8882 }
.site[aria-current="true"] { background: #6c9a5240 }
.site > svg { inline-size: 100%; block-size: auto; aspect-ratio: 4 / 3; border-radius: 10px; background: #6c9a52; pointer-events: none }
.site strong { overflow-wrap: anywhere }
.facts { display: flex; align-items: center; justify-content: space-between }

.kept { display: grid; grid-template-rows: 1fr auto; gap: 0.1rem }
/* It's nearer to its own card than to the one below. */
.delete { justify-self: end; margin-block-end: 0.9rem; margin-inline-end: 0.4rem }

.note {
  position: absolute;
  inset-block-start: 0.7rem;
  inset-inline-start: 0.7rem;
  padding: 0.1rem 0.5rem;
  border-radius: 1rem;
  background: #1b2759;
  color: #ffe9a3;
  font-size: 0.75rem;
  font-weight: 700;
}

@media (max-width: 34rem) {
  .make { order: 1; inline-size: 100% }
}
