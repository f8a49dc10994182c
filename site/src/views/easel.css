#easel { outline: none; cursor: crosshair; touch-action: none; }
#easel.tool-pan { cursor: grab; }

.lines { fill: none; stroke: #4b241c; stroke-width: 0.025; opacity: 0.25; }

.at-fault { fill: #ff223355; stroke: var(--overbalanced); stroke-width: 0.08; }

.site rect { fill: #f0f8dce0; stroke: var(--fern); stroke-width: 0.06; }
.site text { fill: var(--ink); font-size: 15px; font-weight: 700; text-anchor: middle; dominant-baseline: central; }

.cursor { fill: none; stroke: var(--steady); stroke-width: 0.1; }
.cursor .border { stroke: #fffaf0; stroke-width: 0.2; }
