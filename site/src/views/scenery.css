.listener { fill: #f7ead6; }
.body, .limb { fill: none; stroke: #f7ead6; stroke-linecap: round; stroke-linejoin: round; }
.body { stroke-width: 9; }
.limb { stroke-width: 4.5; }
.arm { stroke-width: 3.5; }
