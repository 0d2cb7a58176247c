.name-tag { stroke: white; stroke-linejoin: round; }
.halo { fill: none; stroke-width: 3.5; filter: drop-shadow(0 0 1px black) drop-shadow(0 0 1px black); }
path { fill: var(--ink); stroke-width: 1.5; }
text { fill: white; stroke: none; font-size: 15px; font-weight: bold; text-anchor: middle; }
