.walker-bar { display: flex; flex: 1 1 0; justify-content: end; gap: 4px; min-width: 0; }
button { flex: none; }

/* A long name is cut short, so the bar keeps to one row. */
.who { flex: 0 1 auto; min-width: 0; }
.role { color: var(--muted-foreground); }
bdi { overflow: hidden; text-overflow: ellipsis; white-space: pre; }

@media (width <= 640px) {
  .walker-bar { flex-basis: 100%; gap: 0; }
  button { padding-inline: 8px; }
  .who { margin-inline-end: auto; }
}

@media (width < 380px) {
  .role { display: none; }
}
