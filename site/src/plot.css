/* The map leaves room for the fence's buttons, and on a phone, for what's said about them. */
.plot {
  --reserved: 13rem;
  position: relative;
  inline-size: min(100%, max(22rem * min(1, var(--shape)), (100dvh - var(--reserved)) * var(--shape)));
  margin-inline: auto;
  user-select: none;
}

svg { display: block; inline-size: 100%; block-size: auto; border-radius: 18px; box-shadow: 0 12px 40px #0006 }

.footprint { fill: #fffdf2; fill-opacity: 0.45; stroke: #1b2759; stroke-width: 2.5 }
.footprint.mat { fill-opacity: 0.2; stroke-dasharray: 6 5 }

.places { position: absolute; display: flex; flex-direction: column }
.places > div { display: flex; flex: 1 }

button { flex: 1; min-inline-size: 0; min-block-size: 0; padding: 0; border-radius: 15%; touch-action: manipulation }
button:focus-visible { outline: 3px solid #1b2759; outline-offset: -2px; box-shadow: 0 0 0 3px #fffdf2 }
.corners button { border-radius: 50% }
.corners button[aria-label$="no peg"] { background: radial-gradient(circle, #1d3a1f66 2px, transparent 3px) }

@media (max-width: 52rem) {
  .plot { --reserved: 15.5rem }
}

@media (min-width: 76rem) {
  .plot { --reserved: 10rem }
}

@media (hover: hover) {
  button:hover { box-shadow: inset 0 0 0 3px #fffdf2 }
}
