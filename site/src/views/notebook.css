.interval { display: block; width: 100%; min-width: 220px; height: 24px; overflow: visible; }
.zero { stroke: #62666f; }
.margin { stroke: var(--push); stroke-width: 6; stroke-linecap: round; opacity: 0.4; }
circle { fill: var(--push); }

/* The fourth column is the plot, which a phone has no room for. */
.notebook :global(th:nth-child(4)) { text-align: center; }

@media (max-width: 760px) {
  .notebook :global(:is(th, td):nth-child(4)) { display: none; }
  .notebook :global(:is(th, td)) { padding-inline: 6px; white-space: normal; }
  .notebook :global(td:nth-child(3)) { white-space: nowrap; }
}
