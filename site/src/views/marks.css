.halo { fill: #fff; }
.disc { fill: #ffe14d; stroke: var(--ink); stroke-width: 0.05; }
.quarters { fill: var(--ink); }

.footing, .forecast, .obstacle {
  --verdict: var(--steady);
  stroke-linecap: round;
  stroke-linejoin: round;
  pointer-events: none;
}

.over { --verdict: var(--overbalanced); }

.support { stroke: var(--verdict); stroke-width: 0.13; }
.border { fill: none; stroke: #fffaf0; stroke-width: 0.14; }
.span, .plumb { fill: none; stroke: var(--verdict); stroke-width: 0.06; }
.bob, .forecast circle { fill: var(--verdict); stroke: #fffaf0; stroke-width: 0.05; }

.forecast .plumb { stroke-dasharray: 0.08 0.14; }
.forecast rect { fill: #fff8; stroke: var(--ink); stroke-width: 0.04; stroke-dasharray: 0.12; }

.obstacle .border { stroke-width: 0.13; }
.box, .cross { fill: none; stroke: var(--ink); stroke-width: 0.07; }

.squares rect { fill: #fffaf080; stroke: var(--ink); stroke-width: 0.025; }
.squares text { fill: var(--ink); font-size: 10px; text-anchor: middle; dominant-baseline: central; }
.squares .heavy text { font-size: 16px; font-weight: 700; stroke: #fffaf0; stroke-width: 3px; paint-order: stroke; }

@media (max-width: 40rem), (max-height: 30rem) {
  :global(.balance-point) > * { scale: 1.5; }
}
