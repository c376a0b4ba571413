.trail {
  fill: none;
  stroke: var(--shade);
  stroke-width: 6;
  stroke-linecap: round;
  stroke-dasharray: 0 15;
  opacity: 0.85;
}

.trail, .trip { pointer-events: none }
.trip circle { fill: #d92d20; stroke: #fff; stroke-width: 2 }
.trip path { stroke: #fff; stroke-width: 2.6; stroke-linecap: round }
