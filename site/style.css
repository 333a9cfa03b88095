@import "stet/look";
@import "./layout.css";

@palette { color: #8fb8c9; gray: neutral; buttons: ink }

/* The page is always dark and nearly colorless, so that nothing on it can stand in for the ember. */
:root {
  color-scheme: dark;
  --font-heading: "Iowan Old Style", "Palatino Linotype", Palatino, Georgia, "Liberation Serif", serif;
  --radius: 10px;
  --push: #7cc0dd;
  --forgetting: #b9a6dc;
}

main > header, section > header {
  display: flex;
  flex-wrap: wrap;
  align-items: center;
  justify-content: space-between;
  gap: 4px 12px;
}

h1, h2, h3 { font-family: var(--font-heading); font-weight: 500; letter-spacing: 0; }
h3 { font-size: 1.4rem; }
h1, h2, h3, p { margin: 0; }

section { display: grid; grid-template-columns: minmax(0, 1fr); gap: 10px; margin-top: 18px; }
section > p { color: var(--muted-foreground); font-size: 0.95rem; }

canvas {
  display: block;
  width: 100%;
  border-radius: var(--radius);
  /* If the browser has to stretch a canvas by a pixel, it mustn't smear scenery into the ember. */
  image-rendering: pixelated;
}
