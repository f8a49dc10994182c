.fronds { display: inline-flex; flex: none; color: #c4b8a3; }
.fronds :global(svg) { width: 1.1em; height: 1.1em; }
.fronds :global(.earned) { color: var(--fern); fill: #9bd36a; }
