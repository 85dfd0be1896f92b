/* Small kolam are drawn smaller than large ones, though not in proportion. */
.miniature {
  width: calc(40% + var(--dots-across) * 7%);
  height: calc(40% + var(--dots-across) * 7%);
  fill: #e2b9a2;
}

.line {
  fill: none;
  stroke: var(--flour);
  stroke-width: 8;
  stroke-linecap: round;
  stroke-linejoin: round;
}

.line ~ circle { fill: var(--flour) }
