ul { display: grid; gap: 0.2rem; margin: 0; padding: 0; list-style: none }
li { display: flex; gap: 0.4rem }
li strong { color: color-mix(in srgb, var(--tint) 75%, white) }
.tripped .progress { color: #ffb0a5 }

.result { display: grid; gap: 0.4rem; padding: 1rem; border-radius: 12px; background: #ffffff12 }
.award, h3, .next-star { margin: 0; text-align: center }
.award { font-size: 2.6rem; line-height: 1 }
h3 { font-family: var(--font-heading); font-size: 1.5rem }
.next-star { color: var(--muted-foreground) }

dl { display: block; margin: 0 }
dl div { display: flex; justify-content: space-between; padding-block: 0.15rem }
dt, dd { margin: 0; color: inherit; font-size: inherit }
dd { font-variant-numeric: tabular-nums }
.total { margin-block-start: 0.25rem; border-block-start: 1px solid #fff3; font-size: 1.2rem }
.total * { font-weight: 800 }

button { min-block-size: 2.75rem; border-color: transparent; background: #ffffff1f; color: inherit }
button:hover { background: #ffffff30 }
button.onward { background: #ffd873; color: #1b2759; font-weight: 700 }
button.onward:hover { background: #ffe29a }

@media (prefers-reduced-motion: no-preference) {
  .award { animation: pop 0.6s cubic-bezier(0.3, 1.8, 0.5, 1) }
}

@keyframes pop { from { scale: 0.3; opacity: 0 } }
