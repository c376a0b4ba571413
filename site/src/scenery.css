.verge { fill: #6c9a52 }
.lawn { fill: #9cc572 }
.mown { fill: #a6cd7d }
.tuft { fill: none; stroke: #80ad5a; stroke-width: 1.6; stroke-linecap: round }
.daisy { fill: #f5c842; stroke: #fffdf2; stroke-width: 2.4; paint-order: stroke }
.rail { fill: none; stroke: #b08d5e; stroke-width: 4 }
.posts { fill: none; stroke: #7d5d3a; stroke-width: 8; stroke-linecap: round; stroke-dasharray: 0 30 }
.shadow { fill: #1d3a1f; opacity: 0.25 }

.blob { fill: none; stroke-linecap: round; stroke-linejoin: round }
.bank { stroke: #d9d09b; stroke-width: 72 }
.water { stroke: #6dbbd2; stroke-width: 62 }
.deep { stroke: #62b1cc; stroke-width: 36 }
.ripple { fill: none; stroke: #bfe6f0; stroke-width: 2; stroke-linecap: round }
.lily { fill: #4f9b5b }
.duck { fill: #fffbe8 }
.bill { fill: #f09a2e }

.deck { fill: #cda872 }
.planks { fill: none; stroke: #b08a55; stroke-width: 1.5 }
.handrail { stroke: #7d5d3a; stroke-width: 5; stroke-linecap: round }

.hedge-shadow { stroke: #1d3a1f; stroke-width: 60; opacity: 0.25 }
.hedge { stroke: #35693c; stroke-width: 60 }
.hedge-top { stroke: #437c47; stroke-width: 42 }
.leaves { fill: none; stroke: #62a05c; stroke-width: 2; stroke-linecap: round }

.crown { fill: #35703f }
.crown-top { fill: #45854a }
.crown-light { fill: #569857 }
.apples { stroke: #e2574c; stroke-width: 6; stroke-linecap: round }

.paving { fill: #e4dfd0; stroke: #bdb6a2; stroke-width: 2 }
.joints { stroke: #bdb6a2; stroke-width: 1.5 }
.roof { fill: #4c5f78; stroke: #34435a; stroke-width: 2 }
.boards { fill: #5c718d }
.sign { fill: #fffaf0 }
.sign-text { fill: #34435a; font-size: 20px; font-weight: 800; text-anchor: middle }
