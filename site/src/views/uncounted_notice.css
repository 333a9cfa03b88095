.uncounted { font-weight: 600; }
.uncounted :global(svg) { display: inline; margin-inline-end: 6px; vertical-align: -0.2em; }
