ol {
  display: grid;
  grid-template-columns: repeat(auto-fill, minmax(min(11rem, 45%), 1fr));
  gap: 0.7rem;
  margin: 0;
  padding: 0;
  list-style: none;
}

ol > :global(li) { margin: 0; }

button {
  display: grid;
  grid-template-columns: 100%;
  align-content: start;
  gap: 0.15rem;
  width: 100%;
  height: 100%;
  padding: 0.4rem;
  border-radius: var(--radius);
  background: #fff;
  box-shadow: 0 0 0 1px #e4d3b2;
  font-size: 0.92rem;
  text-align: start;
  white-space: normal;
  overflow-wrap: anywhere;
}

button:hover { background: var(--sand); }
button[aria-current="true"] { box-shadow: 0 0 0 2px var(--primary); }

.thumbnail { width: 100%; height: auto; aspect-ratio: 5 / 3; border-radius: 6px; background: linear-gradient(#bfded3, #fbe4bb 60%); }
.land { fill: #b8633f; }
