text { text-anchor: middle; font-weight: 800 }

.doormat { fill: var(--tint); stroke: var(--shade); stroke-width: 2 }
.weave { stroke: #fffaf0; stroke-width: 2; stroke-dasharray: 4 2.6; opacity: 0.7 }
.groundsheet {
  fill: color-mix(in srgb, var(--tint) 28%, #fffaf0);
  stroke: var(--shade);
  stroke-width: 2.5;
  stroke-dasharray: 7 5;
}
.label { fill: var(--shade); font-size: 17px }

.peg-shadow { fill: #1d3a1f; opacity: 0.3 }
.head { fill: #fffaf0; stroke: #6b5236; stroke-width: 2 }
.peg text { fill: #3b2d1c; font-size: 18px }
