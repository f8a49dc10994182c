.part-tail { --part: #c4620c; }
.part-neck { --part: #2c6fb0; }
.part-hind_leg { --part: #8150a8; }
.part-front_leg { --part: #b13f74; }

.token circle { fill: var(--part); stroke: #fffaf0; stroke-width: 0.05; }

.token path {
  fill: none;
  stroke: #fff;
  stroke-width: 0.075;
  stroke-linecap: round;
  stroke-linejoin: round;
}

.pad { display: grid; grid-template-columns: 1fr 1fr; gap: 0.5rem; }

.pad button {
  display: flex;
  gap: 0.4rem;
  height: 3rem;
  padding: 0 0.5rem;
  border: 1px solid color-mix(in srgb, var(--part) 35%, white);
  border-bottom-width: 3px;
  background: #fff;
  touch-action: manipulation;
}

.pad button:hover { background: color-mix(in srgb, var(--part) 10%, white); }
.pad button.shut { --part: #b5aa9c; background: none; color: #776d62; }
.pad svg { flex: none; width: 2rem; height: 2rem; }
.pad span { flex: 1; text-align: start; white-space: nowrap; }
.pad span::first-letter { text-transform: uppercase; }

.handle { cursor: pointer; -webkit-tap-highlight-color: transparent; }
.handle .token { transition: scale 0.1s; }
.handle:hover .token { scale: 1.2; }
.target { fill: transparent; }

.pad button.hinted { background: #fff3a8; box-shadow: 0 0 0 3px #f2c200; }
.hinted .target { fill: #ffe14dc0; stroke: var(--ink); stroke-width: 0.04; }

@media (prefers-reduced-motion: no-preference) {
  .hinted .target { animation: beckon 0.6s ease-in-out infinite alternate; }
}

@keyframes beckon {
  to { scale: 0.75; }
}

@media (max-width: 40rem), (max-height: 30rem) {
  .handle .token, .handle:hover .token { scale: 1.5; }
}

@media (hover: none) {
  .pad :global(kbd) { display: none; }
}
