.dust, .leaves { pointer-events: none; }
.dust circle { fill: #fff3da; opacity: 0; }
.leaves path { fill: #7cc24a; stroke: var(--fern); stroke-width: 0.04; opacity: 0; }

@media (prefers-reduced-motion: no-preference) {
  .dust circle { animation: puff 0.6s ease-out; }
  .leaves path { animation: scatter 1.6s ease-out; }
}

@keyframes puff {
  from { opacity: 0.9; scale: 0.5; }
  to { translate: 0 -0.9px; scale: 1.5; }
}

@keyframes scatter {
  0%, 60% { opacity: 1; }
  to { translate: 0 -4px; rotate: 400deg; }
}
