.caption {
  position: relative;
  grid-row: 2;
  place-self: end center;
  display: flex;
  align-items: center;
  gap: 0.8rem;
  max-width: 40rem;
  margin: 0 0.6rem 0.6rem;
  padding: 0.55rem 1rem;
  border-radius: var(--radius);
  background: var(--paper);
  box-shadow: 0 3px 0 #5c2a1f66;
}

p { margin: 0; font-size: 1rem; line-height: 1.3; text-align: center; }
button { flex: none; font-size: 1rem; }

#verdict { font-weight: 600; }
.faulty { color: var(--overbalanced); }
.sound { background: #f0f8dc; color: var(--fern); }

.arrived { max-width: none; background: #f0f8dc; font-size: 1.5rem; }
.arrived p { font-weight: 600; text-align: start; }

@container (max-width: 40rem) {
  .caption { gap: 0.5rem; padding: 0.4rem 0.6rem; }
  p, button { font-size: 0.85rem; }
  .arrived { font-size: 0.9rem; }
}

/* The words get a line of their own, above the fronds and the button. */
@container (max-width: 21rem) {
  .arrived { flex-wrap: wrap; justify-content: center; row-gap: 0.3rem; }
  .arrived p { order: -1; width: 100%; text-align: center; }
}

@media (prefers-reduced-motion: no-preference) {
  .arrived { animation: pop 0.35s cubic-bezier(0.3, 1.6, 0.6, 1); }
}

@keyframes pop {
  from { scale: 0.7; opacity: 0; }
}
