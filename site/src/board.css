.board {
  display: block;
  width: 100%;
  height: 100%;
  overflow: visible;
  user-select: none;
  -webkit-user-select: none;
  -webkit-tap-highlight-color: transparent;
  touch-action: manipulation;
}

text {
  font: 700 21px var(--font-sans);
  text-anchor: middle;
  dominant-baseline: central;
}

.strands path {
  fill: none;
  stroke-width: 7;
  stroke-linecap: round;
  transition: d 0.18s ease-out, stroke 0.3s, stroke-width 0.3s;
}

.strands .loose { stroke: #a2705f; stroke-width: 4 }

.flour { fill: var(--flour) }

.clue circle, .clue text, .clue .arrow { transition: fill 0.25s, stroke 0.25s }
.clue circle { fill: var(--flour) }
.clue text { fill: var(--soot) }
.clue.met circle { fill: #7d4535 }
.clue.met text { fill: #f0d9c8 }

.return circle { fill: var(--soot); stroke: var(--flour); stroke-width: 2.5 }
.return text { fill: var(--flour); font-size: 19px }
.return .arrow { fill: var(--flour); stroke: var(--soot); stroke-width: 2.5; stroke-linejoin: round }
.return.met circle { stroke: #b98a77 }
.return.met .arrow { fill: #b98a77 }

/* A broken clue has a dashed edge as well as its color. */
.clue.broken circle { fill: var(--alarm); stroke: white; stroke-width: 3; stroke-dasharray: 6 4.68 }
.clue.broken text { fill: white }
.clue.broken circle, .clue.broken text { transition-delay: 0.3s }

/* When the line is whole, its color and the clues fade, and leave a guide for the flour. */
.solved .strands { opacity: 0.3; transition: opacity 0.8s }
.solved .strands path { stroke-width: 4 }
.solved .clue { opacity: 0; visibility: hidden; transition: opacity 0.6s, visibility 0.6s }
