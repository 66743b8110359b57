.listener { fill: #f7ead6; }
.body, .limb { fill: none; stroke: #f7ead6; stroke-linecap: round; stroke-linejoin: round; }
.body { stroke-width: 9; }
.limb { stroke-width: 4.5; }
.arm { stroke-width: 3.5; }

.arm { transform-origin: 1px -42px; transition: rotate 0.25s; }
.clapping .arm { transition-duration: 0.04s; }
.clapping .upper { rotate: 14deg; }
.clapping .lower { rotate: -15deg; }
