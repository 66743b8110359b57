svg { display: block; width: 100%; user-select: none; }
.stage { --star: 4.5px; cursor: pointer; }
.crowded { --star: 2px; }
text { fill: #cdbfc4; font-size: 14px; }

.legend, .level text { fill: #a9a6cc; font-size: 13px; }
.level line { stroke: #a9a6cc; stroke-opacity: 0.2; stroke-dasharray: 2 5; }
.typical line { stroke-opacity: 0.45; }
.typical text { fill: #e6e2f5; }

.stars, .halos, .lit-stars, .lit-halos { stroke: var(--voice); stroke-linecap: round; }
.stars { stroke-width: var(--star); }
.halos { stroke-width: calc(2.4 * var(--star)); opacity: 0.14; }
.lit-stars { stroke: white; stroke-width: calc(1.2 * var(--star)); }
.lit-halos { stroke-width: calc(3.4 * var(--star)); opacity: 0.4; }

.treads { fill: #957364; }
.risers { fill: #e8b985; }
.lit-risers { fill: #fffaf0; stroke: var(--voice); stroke-opacity: 0.45; stroke-width: 3; stroke-linejoin: round; paint-order: stroke; }
.joints { stroke: #1c1420; stroke-opacity: 0.45; }
.crowded .joints { stroke-width: 0.3; stroke-opacity: 0.3; }
.crowded .lit-risers { stroke: none; }

.ripples { fill: none; stroke: var(--voice); stroke-width: 1.6; stroke-linecap: round; }
.outgoing { stroke: #fffaf0; stroke-width: 2; opacity: 0.8; }

@media (prefers-reduced-motion: no-preference) {
  /* The stones slide into place before the first echo. A crowd of them would stutter. */
  .stage:not(.crowded) :is(.stones path, .stars, .halos) { transition: d 0.3s ease-out; }
}

@media (prefers-reduced-motion: reduce) {
  .ripples { display: none; }
}

@media (max-width: 40rem) {
  text, .legend, .level text { font-size: 16px; }
}
