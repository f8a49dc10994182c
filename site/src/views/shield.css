.shield { position: fixed; z-index: 10; width: 16px; aspect-ratio: 1; translate: -50% -50%; touch-action: none; user-select: none; }
.shield.wide { width: 80px; }
