.tuner { --light: #f5365c; display: grid; grid-template-columns: 1fr auto; gap: 0.2rem; }
.tuner.blue { --light: #4a86ff; }
.setting { color: color-mix(in srgb, var(--light), white 40%); font-variant-numeric: tabular-nums; }
svg, input { grid-column: 1 / -1; width: 100%; margin: 0; }
input { accent-color: var(--light); }
small { color: var(--muted-foreground); }

/* The padding lines the chart up with the middle of the slider's thumb. */
svg { box-sizing: border-box; padding-inline: 6px; }
.beam { fill: var(--light); shape-rendering: crispEdges; }
.atoms { fill: #d6f1ff; }
