svg { display: block; width: 100%; max-width: 44rem; margin-inline: auto; overflow: visible }
rect { fill: var(--area); opacity: 0.35 }
rect.planned { opacity: 1 }
line { stroke: var(--foreground); stroke-dasharray: 4 3 }
.cutoff { fill: var(--muted-foreground); font-size: 14px }
.letter { fill: var(--area); font-size: 12px; font-weight: 700; text-anchor: middle }
#margin { min-height: 2.75rem; margin-top: 0.75rem }
