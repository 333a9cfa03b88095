.chart { display: block; width: 100%; margin-top: 12px; }
.chart svg { overflow: visible; }

.borrowed { stroke: #70747d; stroke-dasharray: 3 4; }
.memory { stroke: var(--forgetting); stroke-width: 2; shape-rendering: crispEdges; }
rect.forgetting { fill: var(--forgetting); opacity: 0.25; shape-rendering: crispEdges; }
rect.push { fill: var(--push); }
circle.left { fill: white; stroke: var(--background); stroke-width: 2; }

.axis { fill: var(--muted-foreground); font-size: 0.8rem; }
.figure { fill: var(--push); font-size: 0.92rem; font-weight: 600; text-anchor: middle; }
.figure.plain { fill: var(--forgetting); }

.names { display: none; grid-template-columns: repeat(12, 1fr); justify-items: center; margin: 0 0 12px; padding: 0; list-style: none; }
.names li { margin: 0; color: var(--muted-foreground); font-size: 0.78rem; writing-mode: vertical-rl; }
.names li:first-child { grid-column: 2; }

.legend {
  display: flex;
  flex-wrap: wrap;
  justify-content: center;
  gap: 4px 26px;
  margin: 6px 0 0;
  padding: 0;
  color: var(--muted-foreground);
  font-size: 0.88rem;
  list-style: none;
}

.legend li { display: flex; align-items: center; gap: 8px; margin: 0; }
.legend .directions { display: none; }
i { width: 12px; height: 12px; border-radius: 2px; forced-color-adjust: none; }
i.forgetting { background: var(--forgetting); }
i.push { background: var(--push); }
i.left { background: white; border-radius: 50%; box-shadow: 0 0 0 2px var(--background); scale: 0.75; }

@media (max-width: 860px) {
  tspan { display: none; }
  .legend .directions { display: block; width: 100%; }
  .figure { font-size: 0.78rem; }
  .legend { justify-content: start; }
}

@media (width <= 640px) {
  .names { display: grid; }
}
