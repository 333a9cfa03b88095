@import "stet/look";

@palette { color: #8fb8c9; gray: neutral; buttons: ink }

/* The page is always dark and nearly colorless, so that nothing on it can stand in for the ember. */
:root {
  color-scheme: dark;
  --font-heading: "Iowan Old Style", "Palatino Linotype", Palatino, Georgia, "Liberation Serif", serif;
  --radius: 10px;
  --push: #7cc0dd;
  --forgetting: #b9a6dc;
}

main {
  max-width: 1120px;
  margin-inline: auto;
  padding: 0 20px 20px;
}

main > header, section > header {
  display: flex;
  flex-wrap: wrap;
  align-items: center;
  justify-content: space-between;
  gap: 4px 12px;
}

main > header { min-height: 60px; }

h1 { font-size: 1.4rem; }
h1, h2, h3 { font-family: var(--font-heading); font-weight: 500; letter-spacing: 0; }
h3 { font-size: 1.4rem; }
h1, h2, h3, p { margin: 0; }

section { display: grid; grid-template-columns: minmax(0, 1fr); gap: 10px; margin-top: 18px; }
section > p { color: var(--muted-foreground); font-size: 0.95rem; }

canvas {
  display: block;
  width: 100%;
  border-radius: var(--radius);
  /* If the browser has to stretch a canvas by a pixel, it mustn't smear scenery into the ember. */
  image-rendering: pixelated;
}

/* The picture and the controls have to fit the window together, or the focus scrolls the ember out
   of sight. views/controls.css changes at the same sizes. */
canvas.street { height: min(100dvh - 240px, 640px); }

@media (width <= 860px) {
  canvas.street { height: min(100dvh - 320px, 115vw, 640px); }
}

@media (width <= 640px) {
  main { padding-inline: 12px; }
  h1 { font-size: 1.15rem; }
}

/* On a phone, the walker's buttons have a row of their own, which the picture makes room for. */
@media (width <= 640px) and (height >= 540px) {
  main > header:has(.walker-bar) { gap: 8px; padding-block: 12px 10px; }
  main:has(.walker-bar) canvas.street { height: min(100dvh - 340px, 115vw, 640px); }
}

/* In the smallest windows they take the title's place. */
@media (width <= 640px) and (height < 540px) {
  main:has(.walker-bar) h1 { position: absolute; clip-path: inset(50%); }
}

@media (height < 540px) {
  main { padding-bottom: 8px; }
  main > header { min-height: 44px; }
  h1 { font-size: 1rem; }
  canvas.street { height: 100%; }

  .play {
    display: grid;
    grid-template: minmax(0, 1fr) 128px / minmax(0, 1fr);
    gap: 6px 16px;
    height: max(100dvh - 52px, 200px);
  }
}

@media (height < 540px) and (width >= 560px) {
  .play { grid-template: minmax(0, 1fr) / minmax(0, 1fr) 250px; }
}
