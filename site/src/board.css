.board {
  display: block;
  width: 100%;
  height: 100%;
  overflow: visible;
  user-select: none;
  -webkit-user-select: none;
  -webkit-tap-highlight-color: transparent;
  touch-action: manipulation;
}

/* When the line is whole, its color and the clues fade, and leave a guide for the flour. */
.solved :global(.strands) { opacity: 0.3; transition: opacity 0.8s }
.solved :global(.strands path) { stroke-width: 4 }
.solved :global(.clue) { opacity: 0; visibility: hidden; transition: opacity 0.6s, visibility 0.6s }
