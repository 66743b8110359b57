.stage { display: block; width: 100%; user-select: none; }
text { fill: #cdbfc4; font-size: 14px; }

.treads { fill: #a5826f; }
.risers { fill: #f0c48f; }
.joints { stroke: #1c1420; stroke-opacity: 0.45; }
.crowded .joints { stroke-width: 0.3; stroke-opacity: 0.3; }

@media (max-width: 40rem) {
  text { font-size: 16px; }
}
