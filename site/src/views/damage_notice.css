.damage { font-weight: 600; }
.damage :global(svg) { display: inline; margin-inline-end: 6px; vertical-align: -0.2em; }
