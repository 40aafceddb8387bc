/* The scale's numbers hang in the left padding. */
.chart { display: grid; gap: 6px; margin: 0; padding: 8px 8px 0 42px }
svg { width: 100%; height: 96px; overflow: visible }
text { fill: var(--faint-ink); font-size: 12px }
.edge { stroke: var(--edge) }
.current { stroke: var(--green-pencil); stroke-width: 2; stroke-dasharray: 6 4 }
circle { fill: var(--paper); stroke: var(--pen); stroke-width: 1.5 }
circle.marked { fill: var(--pen) }

.days { display: flex; justify-content: space-between }
.days :only-child { margin-inline: auto }
figcaption { display: flex; align-items: center; justify-content: center; gap: 6px }
.sample { width: 26px; border-top: 2px dashed var(--green-pencil) }
