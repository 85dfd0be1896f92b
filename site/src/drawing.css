/* Small kolam are drawn smaller than large ones, though not in proportion. */
.miniature {
  width: calc(42% + var(--dots-across) * 6%);
  height: calc(42% + var(--dots-across) * 6%);
  fill: #e2b9a2;
}

.line {
  fill: none;
  stroke: var(--flour);
  stroke-width: 8;
  stroke-linecap: round;
  stroke-linejoin: round;
}

.line ~ circle { fill: var(--flour) }

.showpiece { width: 100%; max-height: 23rem; fill: var(--flour) }

.tracing { fill: none; stroke-linecap: round; stroke-linejoin: round }
.specks { stroke: var(--flour); stroke-width: 0.9; stroke-linecap: round }
.stroke { stroke: var(--flour); stroke-width: 6 }
.pinch { stroke: white; stroke-width: 17; opacity: 0 }

/* Each path's length is 1, so one dash of that length slides along to uncover it. */
@media (prefers-reduced-motion: no-preference) {
  .poured { animation: pour var(--duration) 0.5s linear backwards }
  .pinch { animation: pinch var(--duration) 0.5s linear }
}

@keyframes pour {
  from { stroke-dasharray: 1 2; stroke-dashoffset: 1 }
  to { stroke-dasharray: 1 2; stroke-dashoffset: 0 }
}

@keyframes pinch {
  from { stroke-dasharray: 0 2; stroke-dashoffset: 0; opacity: 1 }
  to { stroke-dasharray: 0 2; stroke-dashoffset: -1; opacity: 1 }
}
