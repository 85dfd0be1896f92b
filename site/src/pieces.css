text {
  font: 700 25px var(--font-sans);
  text-anchor: middle;
  dominant-baseline: central;
}

.strands path {
  fill: none;
  stroke-width: 7;
  stroke-linecap: round;
  transition: d 0.18s ease-out, stroke 0.3s, stroke-width 0.3s;
}

.strands .loose { stroke: var(--loose); stroke-width: 4 }

.flour { fill: var(--flour) }

.clue circle, .clue text, .clue .arrow { transition: fill 0.25s, stroke 0.25s }
.clue circle { fill: var(--flour) }
.clue text { fill: var(--soot) }

/* On the board, a clue that's been met steps back. */
:global(.board) .dot .met circle { fill: #7d4535 }
:global(.board) .dot .met text { fill: #f0d9c8 }

.return circle { fill: var(--soot); stroke: var(--flour); stroke-width: 2.5 }
.return text { fill: var(--flour); font-size: 22px }
.return .arrow { fill: var(--flour); stroke: var(--soot); stroke-width: 2.5; stroke-linejoin: round }

/* A marked crossing that's been met stays dark inside its ring, so that it isn't taken for a dot. */
:global(.board) .return.met circle { stroke: #b98a77; stroke-width: 4 }
:global(.board) .return.met text { fill: #b98a77 }
:global(.board) .return.met .arrow { fill: #b98a77 }

/* A broken clue has a dashed edge as well as its color. */
.clue.broken circle { fill: var(--alarm); stroke: white; stroke-width: 3; stroke-dasharray: 7 4.94 }
.clue.broken text { fill: white }
.clue.broken circle, .clue.broken text { transition-delay: 0.3s }
