.help { inline-size: min(38rem, 100vw - 1rem); max-inline-size: none }
h2 { font-family: var(--font-heading); font-size: 1.5rem }

ol { display: grid; gap: 0.9rem; padding: 0; list-style: none }
li { display: grid; grid-template-columns: min(9rem, 30%) 1fr; gap: 1rem; align-items: center }
li p { margin: 0 }

svg { inline-size: 100%; block-size: auto; border-radius: 10px; background: #a6cd7d }
.ropes { stroke: var(--shade); stroke-width: 1.8 }
.tent { fill: var(--tint); stroke: var(--shade) }
.tent.fallen { fill: #fbd8bd; stroke-dasharray: 3 2 }
.trail { stroke: #1d539c; stroke-width: 3; stroke-linecap: round; stroke-dasharray: 0 7 }
.trip { fill: #d92d20; stroke: #fff }
.cross { stroke: #fff; stroke-width: 1.4 }
.head { fill: var(--shade) }
text { fill: #fff; font-size: 9px; font-weight: 800; text-anchor: middle }
