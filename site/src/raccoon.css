.fur, .ear, .ruff, .crown, .brim { stroke: var(--ink); stroke-width: 1.5; stroke-linejoin: round; }
.fur { fill: var(--fur); }
.brim { fill: var(--ink); }
.ear, .crown { fill: var(--fur); }
.ruff { fill: #dededa; stroke-width: 1; }
.shine { fill: none; stroke: white; stroke-opacity: 0.55; stroke-width: 1.6; stroke-linecap: round; }

.tail path { fill: none; }
.tail .outline { stroke: var(--ink); stroke-width: 12; stroke-linecap: round; }
.tail .rings { stroke: #c9c9c5; stroke-width: 9; stroke-dasharray: 4.5 4.5; }
