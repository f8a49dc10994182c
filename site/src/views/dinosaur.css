.dinosaur {
  --skin: #7fb59a;
  stroke: var(--ink);
  stroke-width: 0.065;
  stroke-linecap: round;
  stroke-linejoin: round;
}

.skin { fill: var(--skin); }
.limb { fill: none; stroke: var(--skin); }
.limb-edge { fill: none; }
.jaw { fill: #e9e3b4; }
.horn { fill: #fff4d9; stroke-width: 0.05; }
.shell { fill: #2f6f6a; }
.band { fill: none; stroke: #21534f; }
.plate, .stud { fill: #56998a; stroke: none; }
.stud { fill: #2f6f6a; }
.bone { fill: #f0a13a; }
.shine { fill: none; stroke: #ffdf9e; }
.crease { fill: none; stroke-width: 0.05; }
.wrinkle { fill: none; stroke-width: 0.04; opacity: 0.3; }
.white { fill: #fff; stroke-width: 0.04; }
.ink { fill: var(--ink); stroke: none; }
.blush { fill: #ee8f7a; stroke: none; opacity: 0.7; }

@media (prefers-reduced-motion: no-preference) {
  .mood-puzzled .eye { transform-origin: 0 -0.15px; animation: blink 4.5s infinite; }
  .mood-content .head .jaw { transform-origin: -0.3px 0.15px; animation: chew 0.28s infinite alternate; }
}

@keyframes blink {
  0%, 94%, 100% { scale: 1 1; }
  97% { scale: 1 0.1; }
}

@keyframes chew {
  to { rotate: 14deg; }
}
