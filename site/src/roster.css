ul { display: grid; gap: 2px; margin: 0; padding: 0; list-style: none; outline: none }
li { display: flex; align-items: center; padding-inline-end: 0.25rem; border-radius: 10px }
li.selected { background: color-mix(in srgb, var(--tint) 20%, transparent) }
li > button:disabled { visibility: hidden }

.choose { display: flex; flex: 1; gap: 0.5rem; align-items: center; padding: 0.3rem 0.6rem }
.choose :global(svg) { color: var(--shade) }
.who { inline-size: 2.5rem; color: var(--shade); font-weight: 700 }
.name { flex: 1; text-align: start }
strong { letter-spacing: 0.05em }

.forecast { color: #1d6b35; font-size: 0.85rem }
.forecast.trips { padding: 0 0.5rem; border-radius: 1rem; background: #c4271c; color: #fff; font-weight: 700 }
