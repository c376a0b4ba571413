.stars { display: inline-flex; gap: 0.1em; color: #9b9484 }
.stars span { display: flex }
.stars :global(svg) { inline-size: 1em; block-size: 1em }
.earned { color: #c98a00 }
.earned :global(svg) { fill: #ffc933 }
