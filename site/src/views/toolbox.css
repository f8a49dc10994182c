.kit { display: grid; grid-template-columns: repeat(6, minmax(0, 1fr)); gap: 0.25rem; }
.kit button { flex-direction: column; gap: 0.1rem; height: auto; padding: 0.35rem 0; font-size: 0.78rem; }
.kit button[aria-pressed="true"] { background: var(--primary); color: var(--primary-foreground); }

p { margin: 0; font-size: 0.87rem; line-height: 1.25; }

/* If it grew, the picture would move in the middle of a stroke. */
#guidance { flex: none; min-height: 2lh; }

.actions { display: flex; gap: 0.5rem; }
.actions button { flex: auto; padding-inline: 0.4rem; touch-action: manipulation; }

form { display: flex; flex-direction: row; gap: 0.5rem; margin: 0; }
input { flex: 1; min-width: 0; }
