.loop, .route { fill: none; stroke-width: 21; stroke-linecap: round; stroke-linejoin: round }
.route { stroke: var(--flour); opacity: 0.26 }

/* The delay lets a second tap get past a crossing without an alarm. */
.loop { stroke: var(--alarm); opacity: 0.75; animation: appear 0.3s 0.3s backwards }

@keyframes appear { from { opacity: 0 } }

.tally circle { fill: var(--turmeric); stroke: var(--soot); stroke-width: 2 }
.tally text { fill: var(--soot); font: 700 14px var(--font-sans); text-anchor: middle; dominant-baseline: central }
.tally.over circle { fill: var(--alarm) }
.tally.over text { fill: white }

.pencil { fill: rgb(255 250 240 / 0.14); stroke: var(--flour); stroke-width: 3; stroke-linejoin: round }
.pencil.guess { fill: var(--flour); stroke-width: 7 }
.guess-edge { fill: none; stroke: var(--soot); stroke-width: 11.5 }

.sketch { fill: none; stroke: var(--flour); stroke-width: 4.5; stroke-linecap: round; stroke-dasharray: 0 7.5 }
.sketch.ruled-out { stroke: #ffb3bd }
.flag { fill: var(--alarm); opacity: 0.45 }
.clue-glow { fill: var(--alarm); opacity: 0.85 }
.ring { fill: none; stroke: var(--turmeric); stroke-width: 3 }

@media (prefers-reduced-motion: no-preference) {
  .ring { animation: home-in 0.45s ease-out }
}

@keyframes home-in { from { r: 90px; opacity: 0 } }
