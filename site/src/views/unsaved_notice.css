/* It keeps to the foot of the window, and whatever it covers can be scrolled clear. It's hidden
   while site/layout.css has no room for what floats. */
.unsaved {
  display: var(--floating-display, block);
  position: sticky;
  bottom: 16px;
  width: fit-content;
  margin: 16px auto 0;
  padding: 2px 16px;
  border-radius: 12px;
  background: var(--foreground);
  color: var(--background);
  box-shadow: 0 2px 10px rgb(0 0 0 / 0.5);
  font-size: 0.875rem;
}

button { margin-inline-start: 10px; color: inherit; text-decoration: underline; }
