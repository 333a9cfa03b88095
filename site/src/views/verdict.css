/* A firm one has weight and an icon too, so color isn't needed to see it. */
.firm { display: flex; align-items: center; gap: 6px; color: var(--foreground); font-weight: 700; }
