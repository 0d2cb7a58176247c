.fur, .ear, .ruff { stroke: var(--ink); stroke-width: 1.5; stroke-linejoin: round; }
.fur { fill: var(--fur); }
.ear { fill: var(--fur); }
.ruff { fill: #dededa; stroke-width: 1; }

.tail path { fill: none; }
.tail .outline { stroke: var(--ink); stroke-width: 12; stroke-linecap: round; }
.tail .rings { stroke: #c9c9c5; stroke-width: 9; stroke-dasharray: 4.5 4.5; }
