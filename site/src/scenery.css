.tiles { opacity: 0.6; }
.pole { fill: var(--paper); stroke: var(--ink); stroke-width: 1.5; }
.pole.dark { fill: var(--ink); }
.tick line { stroke: var(--ink); stroke-opacity: 0.2; }
text { fill: var(--ink); font-size: 16px; font-weight: bold; text-anchor: end; }
.axis-title { font-style: italic; }
.ruler path { stroke: var(--paper); stroke-width: 1.5; }
.ruler text { fill: var(--silver); font-size: 14px; font-weight: normal; text-anchor: middle; }
.limb { fill: none; stroke: var(--ink); stroke-width: 6; stroke-linecap: round; }
.skin { fill: var(--paper); stroke: var(--ink); stroke-width: 1.3; }
