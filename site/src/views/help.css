.help { display: grid; align-items: start; gap: 1rem 2rem; }

svg { display: block; width: 100%; max-width: 24rem; margin: 0 auto 1rem; }
h3 { margin: 0.8rem 0; font: 700 1.15rem var(--font-heading); }
p { margin: 0 0 0.7rem; }

@media (min-width: 50rem) {
  .help { grid-template-columns: 3fr 2fr; }
}
