.night { pointer-events: none }
.dark { fill: #0a1238; opacity: 0.76 }
.warmth { opacity: 0.2 }
.firefly { fill: #eaff8f; opacity: 0.7 }

.pajamas { fill: var(--tint); stroke: var(--shade); stroke-width: 2 }
.limbs { fill: none; stroke: var(--shade); stroke-width: 6.5; stroke-linecap: round }
.slipper { fill: #fffaf0; stroke: var(--shade) }
.torch { stroke: #fff3b8; stroke-width: 6; stroke-linecap: round }
.face { fill: #e3ac83 }
.nightcap, .bobble { fill: #fffaf0; stroke: var(--shade); stroke-width: 1.2 }

text {
  stroke: #0a1238;
  stroke-width: 6;
  stroke-linejoin: round;
  paint-order: stroke;
  font-size: 24px;
  font-weight: 800;
  text-anchor: middle;
}
.cry { fill: #ff9a8c; translate: 0 -14px }
.points { fill: #ffe27a; opacity: 0; animation: fade 1.4s }

@media (prefers-reduced-motion: no-preference) {
  .night { animation: dusk 1.2s }
  .firefly { animation: drift 6s ease-in-out infinite }
  .slipper { animation: stride 0.18s ease-in-out infinite alternate }
  .slipper.other { animation-direction: alternate-reverse }
  .sprawl { animation: topple 0.35s cubic-bezier(0.3, 1.8, 0.5, 1) }
  .cry { animation: topple 0.3s cubic-bezier(0.3, 1.8, 0.5, 1) }
  .points { animation: fade 1.4s, rise 1.4s }
}

@keyframes dusk { from { opacity: 0 } }
@keyframes fade { from, 60% { opacity: 1 } }
@keyframes rise { to { translate: 0 -34px } }
@keyframes stride { from { translate: -5px 0 } to { translate: 8px 0 } }
@keyframes topple { from { scale: 0.3 1 } }
@keyframes drift {
  from, to { opacity: 0 }
  30% { opacity: 1; translate: 14px -10px }
  65% { opacity: 0.5; translate: -8px -20px }
}
