.linen, .apron path, .dust, .sweat { fill: var(--paper); stroke: var(--ink); stroke-width: 1.4; stroke-linejoin: round; }
.pleat { fill: none; stroke: var(--ink); }
.mustache { fill: var(--ink); stroke: var(--paper); stroke-width: 1.6; paint-order: stroke; }
text { fill: var(--ink); font-size: 15px; font-weight: bold; text-anchor: middle; }

/* The linen is thin enough for the edges of the segments to show through. */
.apron path { fill-opacity: 0.9; fill-rule: evenodd; vector-effect: non-scaling-stroke; }
.apron { transform-box: fill-box; transform-origin: top; }
.apron.lifted { scale: 1 0; opacity: 0; }

.apron .pocket { fill: none; stroke-width: 1; }
.straps { stroke: var(--paper); stroke-width: 3.5; }

.placard .pleat { stroke-width: 2; }
.ribbon { fill: var(--ink); stroke: var(--paper); }
.frill { stroke: var(--ink); stroke-width: 8; stroke-dasharray: 0 7.63; stroke-linecap: round; }
.rosette text { font-size: 12px; }
.shoes { fill: var(--ink); stroke: var(--silver); stroke-width: 0.8; }
.sweat, .dust { stroke-width: 1; }

@media (prefers-reduced-motion: no-preference) {
  .apron { transition: scale 0.4s steps(7) 0.15s; }
  .apron.lifted { transition: scale 0.4s steps(7) 0.15s, opacity 0s 0.55s; }
  .roll { animation: appear 0.1s 0.4s backwards; }
  .walking path { animation: patter 0.22s step-end infinite; }
  .walking path + path { animation-delay: -0.11s; }
}

@keyframes appear { from { opacity: 0; } }
@keyframes patter { 50% { translate: 0 -8px; } }
