.controls {
  display: flex;
  align-items: center;
  justify-content: space-between;
  gap: 14px 32px;
  min-height: 116px;
  padding-top: 12px;
}

.prompt h2 { font-size: 1.55rem; }
.prompt p { margin-top: 4px; color: var(--muted-foreground); font-size: 1rem; }

.buttons { display: flex; flex: none; gap: 10px; }
.buttons button { min-height: 54px; padding-inline: 20px; font-size: 1rem; }
.tend { min-width: 136px; user-select: none; -webkit-user-select: none; touch-action: none; }
.keys :global(kbd) { font-family: system-ui, sans-serif; font-size: 0.85rem; }
:is(.tend, .back) .keys :global(kbd kbd) { border-color: #70747d; color: inherit; }

/* It keeps its room on the way, so that no button moves from under her finger as she arrives. */
.back:disabled { visibility: hidden; }

@media (hover: none), (width <= 640px), (height < 540px) {
  .keys { display: none; }
}

/* The words need the room more than this long key's name does. */
@media (width <= 1060px) {
  .back .keys { display: none; }
}

/* The buttons go under the words. */
@media (width <= 860px), (height < 540px) {
  .controls { flex-direction: column; align-items: stretch; text-align: center; }
  .prompt { min-height: 84px; }
  .prompt h2 { font-size: 1.25rem; }
  /* Smaller words leave room for a notice of damage. */
  .prompt :global(.damage) ~ p { font-size: 0.88rem; }
  .buttons { display: grid; grid-template-columns: repeat(6, minmax(0, 1fr)); }
  .buttons .primary { grid-column: 1 / -1; }
  .tend { grid-column: span 3; min-width: 0; }
  .back { grid-area: 2 / span 2; }
  .back ~ .primary { grid-column: 3 / -1; }
}

/* A short window gives the controls a fixed room, in which the words scroll if they must. */
@media (height < 540px) {
  .controls { gap: 6px; min-height: 0; padding-top: 0; }
  .prompt { min-height: 0; overflow-y: auto; }
  .prompt h2 { font-size: 1.1rem; }
  .prompt p { font-size: 0.88rem; }
  .buttons button { min-height: 44px; padding-inline: 10px; }
}

@media (height < 540px) and (width < 560px) {
  .buttons { display: flex; gap: 6px; }
  .buttons button { flex: auto; }
}

/* Four buttons share that row only if they're trimmed. */
@media (height < 540px) and (width < 400px) {
  .buttons button { padding-inline: 6px; font-size: 0.95rem; }
  .tend :global(svg) { display: none; }
}
