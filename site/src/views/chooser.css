#total { display: flex; align-items: center; gap: 0.4rem; margin: 0; color: var(--fern); font-weight: 600; }

.top { display: flex; align-items: center; justify-content: space-between; margin-bottom: 0.8rem; }

.standing { display: flex; align-items: center; justify-content: space-between; }
.attempt { color: var(--steady); font-weight: 600; }

#yours { margin: 1.2rem 0 0; }
h3 { margin: 0 0 0.6rem; font: 700 1.15rem var(--font-heading); }
strong { white-space: pre-wrap; }
#yours:focus { outline: none; }
.made { display: grid; grid-template: 1fr auto / 100%; gap: 0.2rem; }
.chores { display: flex; flex-wrap: wrap; justify-content: space-between; scroll-margin: 1rem; }
.chores small, .chores input { width: 100%; }
.chores button { padding-inline: 0.3rem; }
