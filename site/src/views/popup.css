.popup { width: 54rem; max-width: calc(100vw - 1rem); background: var(--paper); }
.popup-title { display: flex; align-items: center; justify-content: space-between; }
h2 { margin: 0; font: 700 1.4rem var(--font-heading); }
