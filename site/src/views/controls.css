/* site/layout.css places these, and gives them their sizes. */
.advice { color: var(--muted-foreground); }
.tend { user-select: none; -webkit-user-select: none; touch-action: none; }
.keys :global(kbd) { font-family: system-ui, sans-serif; font-size: 0.85rem; }
:is(.tend, .back) .keys :global(kbd kbd) { border-color: #70747d; color: inherit; }
