/* Its size and its numbers follow this one angle, so they keep in step as it swings. */
@property --angle { syntax: "<angle>"; inherits: true; initial-value: 0deg }

/* The whole drawing is rotated. On its side, it takes its width from the floor's height. */
.board {
  --angle: calc(var(--quarters) * 90deg);
  --sideways: calc(sin(var(--angle)) * sin(var(--angle)));

  display: block;
  width: calc(100cqw + (100cqh - 100cqw) * var(--sideways));
  height: calc(100cqh + (100cqw - 100cqh) * var(--sideways));
  transform: rotate(var(--angle));
  transition: --angle 0.35s ease-out;
  overflow: visible;
  user-select: none;
  -webkit-user-select: none;
  -webkit-tap-highlight-color: transparent;
  touch-action: manipulation;
}

/* Numbers and labels stay upright. */
.board :global(:is(text, .label rect)) { transform: rotate(calc(-1 * var(--angle))) }

/* When the line is whole, its color and the clues fade, and leave a guide for the flour. */
.solved :global(.strands) { opacity: 0.3; transition: opacity 0.8s }
.solved :global(.strands path) { stroke-width: 4 }
.solved :global(.clue) { opacity: 0; visibility: hidden; transition: opacity 0.6s, visibility 0.6s }
