.panel {
  display: flex;
  flex-direction: column;
  gap: 0.9rem;
  padding: 1rem;
  overflow-y: auto;
}

.score { display: flex; justify-content: space-between; margin: 0; }
.score dt { color: var(--muted-foreground); font-size: 0.8rem; }
.score dd { margin: 0; font: 700 1.7rem/1.1 var(--font-heading); font-variant-numeric: lining-nums; }

.tools { display: flex; gap: 0.5rem; }
.tools button { flex: 1; padding-inline: 0.4rem; touch-action: manipulation; }

.legend {
  margin: auto 0 0;
  padding: 0.6rem 0.8rem;
  border-radius: var(--radius);
  background: var(--sand);
  font-size: 0.87rem;
}

.legend li { display: flex; align-items: center; gap: 0.6rem; margin: 0.2rem 0; }
.legend svg { flex: none; width: 1.7rem; height: 1.7rem; }
.bracket { fill: none; stroke: var(--steady); stroke-width: 0.8; stroke-linejoin: round; }

@media (max-height: 44rem) {
  .legend { display: none; }
}

@media (max-width: 56rem) and (orientation: portrait), (max-height: 30rem) {
  .panel { gap: 0.5rem; padding: 0.5rem 0.7rem 0.7rem; }
  .score div { display: flex; align-items: baseline; gap: 0.4rem; }
  .score dd { font-size: 1.2rem; }
  .legend { display: none; }
}
