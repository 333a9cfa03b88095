.comparison {
  --bar-height: 72px;
  width: 1120px;
  max-width: calc(100vw - 16px);
  padding-top: 0;
  scroll-padding-top: var(--bar-height);
}

/* "Close" stays in sight, and the rest scrolls under it. */
header {
  position: sticky;
  top: 0;
  z-index: 5;
  display: flex;
  flex-direction: row;
  align-items: center;
  justify-content: space-between;
  height: var(--bar-height);
  background: inherit;
}

h2 { font-size: 1.6rem; }
h3 { font-size: 1.25rem; }
.ranking { max-width: 560px; margin-top: 0; }
bdi { font-weight: 600; white-space: pre-wrap; overflow-wrap: anywhere; }

.finding { color: var(--muted-foreground); font-size: 0.85rem; }
.finding b { display: block; color: var(--foreground); font-size: 0.95rem; font-weight: 400; }
.stands-out b { color: var(--push); font-weight: 700; }

@media (width <= 640px) {
  .comparison { padding-inline: 14px; }
}

/* Until the rows become cards, the six kinds share the width, so none has to be scrolled to. */
@media (width > 48rem) and (width > 768px) {
  .eyes :global(table) { table-layout: fixed; }
  .eyes :global(:is(th, td)) { padding: 8px 10px 8px 0; vertical-align: top; white-space: normal; }

  /* Their names stay under the bar, which takes a table that scrolls with the dialog. */
  .eyes :global(:has(> table)) { overflow: visible; }
  .eyes :global(thead) { position: sticky; top: var(--bar-height); }
  .comparison { scroll-padding-top: calc(var(--bar-height) + 60px); }
}

@media (768px < width <= 960px) {
  .finding :global(.firm) { display: block; }
  .finding :global(svg) { margin-inline-end: 4px; }
}
