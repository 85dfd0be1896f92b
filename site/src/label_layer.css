.labels { pointer-events: none }
rect { fill: var(--soot) }
text { fill: var(--flour); font: 700 21px var(--font-sans); text-anchor: middle; dominant-baseline: central }
