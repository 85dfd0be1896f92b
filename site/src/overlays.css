.loop, .route { fill: none; stroke-width: 21; stroke-linecap: round; stroke-linejoin: round }
.route { stroke: var(--flour); opacity: 0.26 }

/* The delay lets a second tap get past a crossing without an alarm. */
.loop { stroke: var(--alarm); opacity: 0.75; animation: appear 0.3s 0.3s backwards }

@keyframes appear { from { opacity: 0 } }

.tally circle { fill: var(--turmeric); stroke: var(--soot); stroke-width: 2 }
.tally text { fill: var(--soot); font: 700 14px var(--font-sans); text-anchor: middle; dominant-baseline: central }
.tally.over circle { fill: var(--alarm) }
.tally.over text { fill: white }
