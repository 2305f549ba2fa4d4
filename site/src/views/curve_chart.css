.curve { --gap: 0.3rem }
.plot { padding: 0.9rem 0.6rem 2.1rem 1.5rem }
.plot > svg { display: block; width: 100%; height: 12rem }
.compact .plot > svg { height: 5.5rem }
svg { overflow: visible }
line { stroke: var(--border) }
text { fill: var(--muted-foreground); font-size: 0.72rem }
.window { fill: var(--desk) }
circle { fill: var(--ink); stroke: var(--paper); stroke-width: 1.5 }

polyline {
  fill: none;
  stroke: var(--primary-text);
  stroke-width: 2;
  stroke-linejoin: round;
  vector-effect: non-scaling-stroke;
}
