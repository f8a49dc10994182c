path { stroke-linecap: round; stroke-linejoin: round; }

.zenith { stop-color: var(--zenith); }
.haze { stop-color: var(--haze); }
.horizon { stop-color: var(--horizon); }
.sun { fill: #fffbea; }
.cloud { stroke: #fffaf0; stroke-width: 0.6; opacity: 0.65; }
.pterosaurs { fill: none; stroke: #8d9c94; stroke-width: 0.07; }
.far { fill: var(--far-hills); }
.near { fill: var(--near-hills); }
.grid { fill: none; stroke: #7a4a2e; stroke-width: 0.04; opacity: 0.13; }

.shade { fill: none; stroke: #6e2f22; stroke-width: 0.5; opacity: 0.25; }
.sunlit { fill: none; stroke: #efb878; stroke-width: 0.44; stroke-linecap: butt; }
.rock-edge { fill: none; stroke: #5c2a1f; stroke-width: 0.12; }
.crack { fill: none; stroke: #4b241c; stroke-width: 0.045; opacity: 0.4; }
.pebbles { stroke: #8c452f; stroke-width: 0.16; }
.fossil { fill: none; stroke: #ecc398; stroke-width: 0.06; }

.stone { fill: #8f8a96; stroke: var(--ink); stroke-width: 0.06; }
.facet { fill: #bcb7c0; }

.moss { fill: #64a83c; }
.leaflets { fill: #5aa63c; stroke: #2f6a2c; stroke-width: 0.04; }
.stem { fill: none; stroke: #2f6a2c; stroke-width: 0.05; }

@media (prefers-reduced-motion: no-preference) {
  :global(.picture) .frond { animation: sway 2.6s ease-in-out infinite alternate; }
}

@keyframes sway {
  to { rotate: 4deg; }
}
