/* There's room for all eight scenes from the start, so no mark moves when another is reached. */
.race { --start: 9rem; --finish: 8rem; --row-height: 2rem; --heading: 2rem; position: relative; isolation: isolate; margin: 0.75rem var(--finish) 0 var(--start); padding-top: var(--heading); }
ol, ul, li { margin: 0; padding: 0; list-style: none; }

.stops { position: absolute; inset: 0; display: grid; grid-template-columns: repeat(var(--columns), minmax(0, 1fr)); }
.stops span { display: flex; align-items: center; justify-content: center; height: var(--heading); color: var(--silver); font-size: 15px; white-space: nowrap; }
.stops [aria-current="true"] { background: #262624; }
.stops [aria-current="true"] span { background: var(--paper); color: var(--ink); }

/* Each diner has a layer the size of the race, in which only what's drawn takes the pointer. */
.lines { position: relative; height: calc(var(--rows) * var(--row-height)); }
.lines li { --shade: #8a8a85; --face: var(--ink); --figure: var(--paper); --weight: 1.5px; --layer: 0; position: absolute; inset: 0; pointer-events: none; }
.lines .pointed, .lines li:has(:focus-visible) { --shade: var(--paper); --face: #55554f; --weight: 3px; --layer: 1; }
.lines li.open { --shade: var(--paper); --face: var(--paper); --figure: var(--ink); --weight: 4.5px; --layer: 1; }

.course { position: absolute; z-index: var(--layer); width: 100%; height: 100%; }
polyline { fill: none; stroke-linejoin: round; vector-effect: non-scaling-stroke; }
.thread { stroke: var(--shade); stroke-width: var(--weight); }
.reach { stroke-width: 10px; pointer-events: stroke; }

.name, .mark { position: absolute; z-index: 2; top: calc(var(--row) * var(--row-height)); height: var(--row-height); min-height: 0; padding: 0; pointer-events: auto; cursor: pointer; }
.name, .name:hover { background: var(--face); color: var(--figure); font-size: 16px; }
.start { right: 100%; width: var(--start); padding-right: 0.4em; justify-content: end; text-align: right; white-space: nowrap; }

/* The finish is as far as the lines have got. In a wider font than Times, a name takes two lines. */
.finish { display: flex; align-items: center; left: calc(var(--reached) * 100% / var(--columns)); width: var(--finish); padding-left: 0.25em; gap: 0.1em; justify-content: start; line-height: 1; text-align: left; white-space: normal; }
.prize { flex: none; width: 1.25em; height: 1.25em; fill: currentColor; fill-opacity: 0.35; }

.mark, .mark:hover { background: none; left: calc((var(--column) + 0.5) * 100% / var(--columns)); width: min(var(--row-height), 100% / var(--columns)); translate: -50% 0; }
.mark svg { display: block; width: 100%; height: 100%; overflow: visible; }
circle, .down { fill: var(--face); stroke: var(--shade); stroke-width: 1.5; stroke-linejoin: round; }
text { fill: var(--figure); font-size: 13px; font-weight: bold; text-anchor: middle; dominant-baseline: central; }

/* On a phone the scenes' titles stand on end, so that the whole race still fits. */
@media (width <= 1100px) {
  .race { --heading: 6.4rem; }
  .stops span { width: 100%; justify-content: start; padding-top: 0.3rem; font-size: 14px; writing-mode: vertical-rl; }
}

/* In a narrow window, there are no names at the start. */
.race.cramped { --start: 0px; --finish: 6.75rem; }
.cramped .name, .cramped .name:hover { font-size: 14px; }
.cramped .mark svg { scale: 0.78; }
.cramped text { font-size: 15px; }
