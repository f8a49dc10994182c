/* The buttons have a strip of their own, so that they cover no square. */
.viewfinder { position: absolute; grid-area: 1 / 1 / 2 / 2; inset: 2.6rem 0 0; height: auto; }
.viewfinder :global(.zoomable-buttons) { inset: auto 0.4rem calc(100% + 0.2rem) auto; flex-direction: row; }

/* The landscape spills over its edges, to lie behind the buttons and the caption. */
.viewfinder :global(.zoomable-frame) { overflow: visible; border-radius: 0; background: none; container-type: size; }

/* What's zoomed is just as large as the picture, so that a share of one is a share of the other. */
.viewfinder :global(.zoomable-picture) { width: min(100cqw, 100cqh * var(--shape)); margin-inline: auto; }
