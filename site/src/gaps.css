.gap { cursor: pointer; outline: none }
.gap .target, .shield { fill: transparent }
.gap .halo { fill: transparent; transition: fill 0.15s }
.gap .seed { fill: none; stroke: #c99a85; stroke-width: 2; stroke-linejoin: round; opacity: 0; transition: opacity 0.15s }
.gap.open .seed { opacity: 1 }
.gap:focus-visible .halo { stroke: var(--flour); stroke-width: 2.5 }

@media (hover: hover) {
  .gap:hover .halo { fill: rgb(255 240 220 / 0.16) }
}
