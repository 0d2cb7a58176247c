.fur, .ear, .ruff, .crown { stroke: var(--ink); stroke-width: 1.5; stroke-linejoin: round; }
.fur { fill: var(--fur); }
.ear, .crown { fill: var(--fur); }
.ruff { fill: #dededa; stroke-width: 1; }
.buckle { fill: none; stroke: var(--paper); stroke-width: 1.4; }

/* Each part glances about at its own pace. */
@media (prefers-reduced-motion: no-preference) {
  .pupil { animation: glance 3.1s step-end infinite; }
  .knees .pupil { animation-duration: 4.3s; }
  .belly .pupil { animation-duration: 5.9s; }
  .head .pupil { animation-duration: 7.3s; }
}

@keyframes glance { 70% { translate: -2.4px 0; } }

.tail path { fill: none; }
.tail .outline { stroke: var(--ink); stroke-width: 12; stroke-linecap: round; }
.tail .rings { stroke: #c9c9c5; stroke-width: 9; stroke-dasharray: 4.5 4.5; }
