.loot { color: var(--ink); }
.arm { fill: none; stroke: var(--ink); stroke-width: 4.5; stroke-linecap: round; }
circle { fill: white; stroke: var(--ink); }
