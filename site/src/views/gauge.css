.gauge { --verdict: var(--steady); font-size: 0.87rem; }
.over { --verdict: var(--overbalanced); }

svg { display: block; width: 100%; margin-bottom: 0.4rem; border-radius: var(--radius); background: #fbdcc8; }
p { min-height: 1lh; margin: 0; }
strong { color: var(--verdict); }
#forecast { color: var(--muted-foreground); }

.safe { fill: #d3e8e4; }
.ledge { fill: #c9794c; stroke: #5c2a1f; stroke-width: 0.04; }
.needle { fill: var(--verdict); }

@media (max-width: 56rem) and (orientation: portrait), (max-height: 30rem) {
  .gauge { display: flex; align-items: center; gap: 0.6rem; min-height: 2lh; line-height: 1.25; }
  svg { flex: none; width: 9rem; margin: 0; }
  #forecast { display: none; }
}
