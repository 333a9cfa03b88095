@import "stet/look";

@palette { color: #8fb8c9; gray: neutral; buttons: ink }

/* The page is always dark and nearly colorless, so that nothing on it can stand in for the ember. */
:root {
  color-scheme: dark;
  --font-heading: "Iowan Old Style", "Palatino Linotype", Palatino, Georgia, "Liberation Serif", serif;
  --radius: 10px;
  --push: #7cc0dd;
  --forgetting: #b9a6dc;
}

main {
  max-width: 1120px;
  margin-inline: auto;
  padding: 0 20px 20px;
}

main > header, section > header {
  display: flex;
  flex-wrap: wrap;
  align-items: center;
  justify-content: space-between;
  gap: 4px 12px;
}

main > header { min-height: 60px; }

h1 { font-size: 1.4rem; }
h1, h2, h3 { font-family: var(--font-heading); font-weight: 500; letter-spacing: 0; }
h3 { font-size: 1.4rem; }
h1, h2, h3, p { margin: 0; }

section { display: grid; grid-template-columns: minmax(0, 1fr); gap: 10px; margin-top: 18px; }
section > p { color: var(--muted-foreground); font-size: 0.95rem; }

canvas {
  display: block;
  width: 100%;
  border-radius: var(--radius);
  /* If the browser has to stretch a canvas by a pixel, it mustn't smear scenery into the ember. */
  image-rendering: pixelated;
}

/* The picture and the controls have to fit the window together, or the focus scrolls the ember out
   of sight. views/controls.css changes at the same sizes. */
canvas.street { height: min(100dvh - 240px, 640px); }

@media (width <= 860px) {
  canvas.street { height: min(100dvh - 320px, 115vw, 640px); }
}

@media (width <= 640px) {
  main { padding-inline: 12px; }
  h1 { font-size: 1.15rem; }
}

/* On a phone, the walker's buttons have a row of their own, which the picture makes room for. */
@media (width <= 640px) and (height >= 540px) {
  main > header:has(.walker-bar) { gap: 8px; padding-block: 12px 10px; }
  main:has(.walker-bar) canvas.street { height: min(100dvh - 340px, 115vw, 640px); }
}

/* In the smallest windows they take the title's place. */
@media (width <= 640px) and (height < 540px) {
  main:has(.walker-bar) h1 { position: absolute; clip-path: inset(50%); }
}

@media (height < 540px) {
  main { padding-bottom: 8px; }
  main > header { min-height: 44px; }
  h1 { font-size: 1rem; }
  canvas.street { height: 100%; }

  .play {
    display: grid;
    grid-template: minmax(0, 1fr) 128px / minmax(0, 1fr);
    gap: 6px 16px;
    height: max(100dvh - 52px, 200px);
  }
}

@media (height < 540px) and (width >= 560px) {
  .play { grid-template: minmax(0, 1fr) / minmax(0, 1fr) 250px; }
}

/* This holds just when the browser's text is larger than the usual 16px. The sizes above then leave
   too little room, so a walk fills the window, and its words scroll in whatever the buttons leave. */
@media (width > calc((16.5px - 1em) * 100000)) {
  main.walking {
    display: grid;
    grid-template: auto minmax(0, 1fr) / minmax(0, 1fr);
    height: max(100dvh, 256px);
    padding-bottom: 8px;

    > header { flex-wrap: nowrap; min-height: 44px; padding-block: 4px; }
    > header button { flex: none; margin-inline-start: auto; }
    h1 { font-size: 1rem; white-space: nowrap; }

    .play {
      display: grid;
      grid-template: minmax(0, 640px) minmax(min(55%, 11rem), 1fr) / minmax(0, 1fr);
      gap: 6px 16px;
      height: auto;
    }

    canvas.street { height: 100%; }

    .controls {
      flex-direction: column;
      justify-content: start;
      align-items: stretch;
      gap: 8px;
      min-height: 0;
      padding-top: 0;
      text-align: center;
    }

    .prompt { flex: 0 1 6.5rem; min-height: 0; overflow-y: auto; }
    .prompt h2 { font-size: 1.1rem; }
    .prompt p { font-size: 0.88rem; }

    .buttons { display: grid; grid-template-columns: repeat(6, minmax(0, 1fr)); gap: 6px; }
    .buttons button { min-width: 0; min-height: 44px; height: auto; padding: 4px 6px; }
    .buttons button { line-height: 1.15; white-space: normal; }
    .buttons .primary { grid-column: 1 / -1; }
    .buttons .tend { grid-column: span 3; }
    .buttons .back { grid-area: 2 / span 2; }
    .buttons .back ~ .primary { grid-column: 3 / -1; }

    /* It would cover the buttons, so it waits for the results. */
    .unsaved { display: none; }

    @media (width < 17em) {
      h1 { position: absolute; clip-path: inset(50%); }
    }

    @media (width < 40em) or (height < 25em) {
      .tend svg, .keys { display: none; }
    }

    /* The controls go beside the picture. */
    @media (height < 25em) and (width >= 560px) and (orientation: landscape) {
      .play { grid-template: minmax(0, 1fr) / minmax(0, 1fr) clamp(250px, 50%, 16rem); }
      .prompt { flex: 1; }
    }
  }
}
