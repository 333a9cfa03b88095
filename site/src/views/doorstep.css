.doorstep { display: grid; grid-template-columns: minmax(0, 1fr); gap: 22px; padding-block: 12px 48px; }

.heading, figcaption {
  display: flex;
  flex-wrap: wrap;
  align-items: center;
  justify-content: space-between;
  gap: 10px 24px;
}

h2 { font-size: clamp(1.5rem, 4vw, 2.1rem); outline: none; }
.heading button { min-height: 46px; padding-inline: 20px; font-size: 1rem; }
.best { display: flex; align-items: center; gap: 8px; margin-top: -10px; color: var(--push); font-size: 1.1rem; font-weight: 600; }

figure { margin: 0; }
figcaption { margin: 0 0 10px; color: var(--muted-foreground); font-size: 0.95rem; }

.strip { height: clamp(72px, 12vw, 132px); }

.captions {
  display: grid;
  grid-auto-columns: minmax(0, 1fr);
  grid-auto-flow: column;
  margin: 8px 0 0;
  padding: 0;
  list-style: none;
}

.captions li { display: flex; flex-direction: column; align-items: center; margin: 0; }
.captions b { font-size: 1.05rem; font-variant-numeric: tabular-nums; }
.captions span { color: var(--muted-foreground); font-size: 0.82rem; white-space: nowrap; }

@media (640px < width <= 860px) {
  .captions b { font-size: 0.9rem; }
  .captions span { margin-top: 4px; writing-mode: vertical-rl; }
}

/* A phone's strip has two rows, with the first one's captions above it and the second's below. */
@media (width <= 640px) {
  .lineup { display: grid; grid-template-columns: repeat(6, minmax(0, 1fr)); row-gap: 6px; }
  .strip { grid-area: 2 / 1 / auto / -1; height: 144px; }
  .captions { display: contents; }
  .captions li:nth-child(-n + 6) { flex-direction: column-reverse; }
  .captions span { font-size: 0.7rem; line-height: 1.2; text-align: center; white-space: normal; }
}
