text { fill: #a9a6cc; font-size: 13px; }
.level line { stroke: #a9a6cc; stroke-opacity: 0.2; stroke-dasharray: 2 5; }
.typical line { stroke-opacity: 0.45; }
.typical text { fill: #e6e2f5; }

.stars, .halos, .lit-stars, .lit-halos { stroke: var(--voice); stroke-linecap: round; }
.stars { stroke-width: var(--star); }
.halos { stroke-width: calc(2.4 * var(--star)); opacity: 0.14; }
.lit-stars { stroke: white; stroke-width: calc(1.2 * var(--star)); }
.lit-halos { stroke-width: calc(3.4 * var(--star)); opacity: 0.4; }

.treads { fill: #957364; }
.risers { fill: #e8b985; }
.joints { stroke: #1c1420; stroke-opacity: 0.45; }
.lit-risers {
  fill: #fffaf0;
  stroke: var(--voice);
  stroke-opacity: 0.45;
  stroke-width: var(--glow);
  stroke-linejoin: round;
  paint-order: stroke;
}

.ripples { fill: none; stroke: var(--voice); stroke-width: 1.6; stroke-linecap: round; }
.outgoing { stroke: #fffaf0; stroke-width: 2; opacity: 0.8; }
.marker { fill: white; stroke: white; stroke-opacity: 0.5; }

.stones path, .stars, .halos { transition: d var(--slide) ease-out; }

@media (prefers-reduced-motion: reduce) {
  .stones path, .stars, .halos { transition: none; }
  .ripples { display: none; }
}

@media (max-width: 40rem) {
  text { font-size: 16px; }
}
