/* Where the page's header, the picture, the words and the buttons go, in each size of window and
   text. They have to fit the window together, or the focus scrolls the ember out of sight. */

main {
  max-width: 1120px;
  margin-inline: auto;
  padding: 0 20px 20px;
}

main > header { min-height: 60px; }
h1 { font-size: 1.4rem; }

/* The 240px are for the header (60), the words beside the buttons (116) and the page's foot (20),
   with 44 to spare for words that wrap. */
canvas.street { height: min(100dvh - 240px, 640px); }

.controls {
  display: flex;
  align-items: center;
  justify-content: space-between;
  gap: 14px 32px;
  min-height: 116px;
  padding-top: 12px;
}

/* The words have these smaller sizes wherever room is tight. */
.prompt { --tight-heading: 1.1rem; --tight-advice: 0.88rem; }
.prompt h2 { font-size: 1.55rem; }
.advice { margin-top: 4px; font-size: 1rem; }

.buttons { display: flex; flex: none; gap: 10px; }
.buttons button { min-height: 54px; padding-inline: 20px; font-size: 1rem; }
.tend { min-width: 136px; }

/* Wherever the buttons become a grid, "Shade" and "Fan" share a row, above "Back" and the main one. */
.buttons { grid-template-columns: repeat(6, minmax(0, 1fr)); }
.buttons .primary { grid-column: 1 / -1; }
.tend { grid-column: span 3; }
.back { grid-area: 2 / span 2; }
.back ~ .primary { grid-column: 3 / -1; }

/* It keeps its room on the way, so that no button moves from under her finger as she arrives. */
.back:disabled { visibility: hidden; }

@media (hover: none), (width <= 640px), (height < 540px) {
  .buttons .keys { display: none; }
}

/* The words need the room more than this long key's name does. */
@media (width <= 1060px) {
  .back .keys { display: none; }
}

/* The buttons go under the words. */
@media (width <= 860px), (height < 540px) {
  /* The 320px are for the header (60), the words above two rows of buttons (228) and the page's
     foot (20), with 12 to spare. */
  canvas.street { height: min(100dvh - 320px, 115vw, 640px); }
  .controls { flex-direction: column; align-items: stretch; text-align: center; }
  .prompt { min-height: 84px; }
  .prompt h2 { font-size: 1.25rem; }
  /* Smaller words leave room for a notice that a walk isn't counted. */
  .uncounted ~ .advice { font-size: var(--tight-advice); }
  .buttons { display: grid; }
  .tend { min-width: 0; }
}

@media (width <= 640px) {
  main { padding-inline: 12px; }
  h1 { font-size: 1.15rem; }
}

/* On a phone's first screen, the walker's buttons have a row of their own. The 340px are for that
   taller header (77), the welcome above its button (226 at the narrowest) and the page's foot
   (20), with 17 to spare. */
@media (width <= 640px) and (height >= 540px) {
  main > header:has(.walker-bar) { gap: 8px; padding-block: 12px 10px; }
  main:has(.walker-bar) canvas.street { height: min(100dvh - 340px, 115vw, 640px); }
}

/* In the smallest windows, the walker's buttons take the title's place. */
@media (width <= 640px) and (height < 540px) {
  main:has(.walker-bar) h1 { position: absolute; clip-path: inset(50%); }
}

/* A short window gives the controls a fixed room, in which the words scroll if they must. */
@media (height < 540px) {
  main { padding-bottom: 8px; }
  main > header { min-height: 44px; }
  h1 { font-size: 1rem; }

  /* The 52px are for the header and the foot, just above. */
  .play {
    display: grid;
    grid-template: minmax(0, 1fr) 128px / minmax(0, 1fr);
    gap: 6px 16px;
    height: max(100dvh - 52px, 200px);
  }

  canvas.street { height: 100%; }
  .controls { gap: 6px; min-height: 0; padding-top: 0; }
  .prompt { min-height: 0; overflow-y: auto; }
  .prompt h2 { font-size: var(--tight-heading); }
  .advice { font-size: var(--tight-advice); }
  .buttons button { min-height: 44px; padding-inline: 10px; }
}

/* The controls go beside the picture. */
@media (height < 540px) and (width >= 560px) {
  .play { grid-template: minmax(0, 1fr) / minmax(0, 1fr) 250px; }
}

/* There's no room for that, so the buttons share one row. */
@media (height < 540px) and (width < 560px) {
  .buttons { display: flex; gap: 6px; }
  .buttons button { flex: auto; }
}

/* Four buttons fit that row only if they're trimmed. */
@media (height < 540px) and (width < 400px) {
  .buttons button { padding-inline: 6px; font-size: 0.95rem; }
  .tend svg { display: none; }
}

/* When the browser's text is larger than the usual 16px, the sizes above leave too little room. So
   a walk fills the window, and its words scroll in whatever the buttons leave.

   No media query asks for the font size, but an em in one is that size. At 16px or less, the
   calc() is at least 50,000px, which no window is as wide as. At 17px or more it's negative, so
   every window is wider. A plain width in ems won't do, since it would also hold for a small
   window at the usual size, and not for a large one with large text. */
@media (width > calc((16.5px - 1em) * 100000)) {
  main.walking {
    /* Anything that floats over the page would cover the buttons, so it waits for the walk to end. */
    --floating-display: none;

    display: grid;
    grid-template: auto minmax(0, 1fr) / minmax(0, 1fr);
    height: max(100dvh, 256px);
    padding-bottom: 8px;

    > header { flex-wrap: nowrap; min-height: 44px; padding-block: 4px; }
    > header button { flex: none; margin-inline-start: auto; }
    h1 { font-size: 1rem; white-space: nowrap; }

    .play {
      display: grid;
      grid-template: minmax(0, 640px) minmax(min(55%, 11rem), 1fr) / minmax(0, 1fr);
      gap: 6px 16px;
      height: auto;
    }

    canvas.street { height: 100%; }

    .controls {
      flex-direction: column;
      justify-content: start;
      align-items: stretch;
      gap: 8px;
      min-height: 0;
      padding-top: 0;
      text-align: center;
    }

    .prompt { flex: 0 1 6.5rem; min-height: 0; overflow-y: auto; }
    .prompt h2 { font-size: var(--tight-heading); }
    .advice { font-size: var(--tight-advice); }

    .buttons { display: grid; gap: 6px; }
    .buttons button { min-width: 0; min-height: 44px; height: auto; padding: 4px 6px; }
    .buttons button { line-height: 1.15; white-space: normal; }

    @media (width < 17em) {
      h1 { position: absolute; clip-path: inset(50%); }
    }

    @media (width < 40em) or (height < 25em) {
      .tend svg, .keys { display: none; }
    }

    /* The controls go beside the picture. */
    @media (height < 25em) and (width >= 560px) and (orientation: landscape) {
      .play { grid-template: minmax(0, 1fr) / minmax(0, 1fr) clamp(250px, 50%, 16rem); }
      .prompt { flex: 1; }
    }
  }
}
