.interval { display: block; width: 100%; min-width: 220px; height: 24px; overflow: visible; }
.zero { stroke: #62666f; }
.margin { stroke: var(--push); stroke-width: 6; stroke-linecap: round; opacity: 0.4; }
circle { fill: var(--push); }

/* The fourth column is the plot. */
.notebook :global(th:nth-child(4)) { text-align: center; }

/* The fifth is the verdict. */
.notebook :global(td:nth-child(5)) { color: var(--muted-foreground); }
