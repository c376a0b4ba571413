text { text-anchor: middle; font-weight: 800 }
.shadow { fill: #1d3a1f; opacity: 0.28 }

.doormat { fill: var(--tint); stroke: var(--shade); stroke-width: 2 }
.weave { stroke: #fffaf0; stroke-width: 2; stroke-dasharray: 4 2.6; opacity: 0.7 }

.pitch, .peg { cursor: pointer }
.halo { fill: #fffdf2; opacity: 0; transition: opacity 0.2s }
.pitch:hover .halo { opacity: 0.4 }
.pitch.selected .halo { opacity: 0.9 }
.groundsheet {
  fill: color-mix(in srgb, var(--tint) 28%, #fffaf0);
  stroke: var(--shade);
  stroke-width: 2.5;
  stroke-dasharray: 7 5;
}

.canvas { stroke: var(--shade); stroke-width: 1.5; stroke-linejoin: round }
.canvas .shadow { stroke: none; opacity: 0.18 }
.lit { fill: color-mix(in srgb, var(--tint) 80%, white) }
.shaded { fill: color-mix(in srgb, var(--tint) 78%, var(--shade)) }
.porch { fill: var(--tint) }
.door { fill: #33261a }

.label { fill: var(--shade); font-size: 17px }
.label.long { font-size: 14px }
.up .label {
  fill: #fff;
  stroke: var(--shade);
  stroke-width: 5;
  stroke-linejoin: round;
  paint-order: stroke;
}

.rope path { fill: none; stroke-linecap: round; stroke-dasharray: 1 }
.cord { stroke: var(--shade); stroke-width: 4.5 }
.core { stroke: color-mix(in srgb, var(--tint) 60%, white); stroke-width: 2 }

.bold-rope, .name-alone { pointer-events: none }
.bold-rope > path { fill: none; stroke-dasharray: 1 }
.glow { stroke: #fffdf2; stroke-width: 10 }
.bold-rope .cord { stroke-width: 5.5 }
.arrow { fill: var(--shade); stroke: #fffdf2; stroke-width: 4; stroke-linejoin: round; paint-order: stroke }

.spread { color: #b3261e; pointer-events: none }
.spread.enclosing { color: #fffdf2 }
.spread polygon { fill: currentColor; fill-opacity: 0.16; stroke: currentColor; stroke-opacity: 0.5 }
.spread.enclosing polygon { fill-opacity: 0.35; stroke-opacity: 0.9 }

.reach { fill: transparent }
.head { fill: #fffaf0; stroke: #6b5236; stroke-width: 2; transition: fill 0.2s }
.peg text { fill: #3b2d1c; font-size: 18px }
.faded .head { fill: #b5cf95; stroke: #6f9152 }
.faded text { fill: #44602f; font-weight: 600 }
.faded .shadow { opacity: 0.1 }
.held .head { fill: var(--shade); stroke: var(--tint) }
.held text { fill: #fff }
.ring { fill: #fffdf2; stroke: var(--shade); stroke-width: 2.5 }

/* On a phone the whole map is small, so the letters take more of it. */
@media (max-width: 34rem) {
  .peg > :not(.reach) { scale: 1.35 }
  .arrow { translate: -7px 0 }
}

@media (hover: hover) {
  .peg:hover .head { stroke-width: 4 }
}

@media (prefers-reduced-motion: no-preference) {
  .canvas { animation: spring-up 0.45s cubic-bezier(0.3, 1.9, 0.5, 1) }
  .rope path, .bold-rope > path { animation: pay-out 0.25s ease-out }
}

@keyframes spring-up { from { transform: scale(0.85, 0.3) } }
@keyframes pay-out { from { stroke-dashoffset: 1 } }
