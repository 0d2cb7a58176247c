.still { display: block; width: 100%; max-height: 14rem; background: radial-gradient(ellipse 80% 80% at 50% 60%, #dadad6, #c6c6c2 55%, #9a9a96); }
.still :global(.pupil) { animation: none; }
.still :global(.chalk rect) { stroke-width: 2.2; stroke-dasharray: 6 5; }
.ring { fill: none; stroke: white; stroke-width: 5; filter: drop-shadow(0 0 1.5px black) drop-shadow(0 0 1.5px black); }
