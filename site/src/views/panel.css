.panel {
  display: flex;
  flex-direction: column;
  gap: 0.9rem;
  padding: 1rem;
  overflow-y: auto;
}

.score { display: flex; justify-content: space-between; margin: 0; }
.score dt { color: var(--muted-foreground); font-size: 0.8rem; }
.score dd { margin: 0; font: 700 1.7rem/1.1 var(--font-heading); font-variant-numeric: lining-nums; }

.tools { display: flex; gap: 0.5rem; }
.tools button { flex: 1; padding-inline: 0.4rem; touch-action: manipulation; }
