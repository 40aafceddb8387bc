path {
  fill: none;
  transition: stroke-width 0.3s, stroke 0.3s;
}

.bank { stroke: var(--ink) }
.liquid { stroke: var(--substance) }
.by-fat .liquid { stroke: var(--fat) }
.by-protein .liquid { stroke: var(--protein) }
.arrow { fill: var(--ink) }

.dry .bank { stroke: var(--faint-ink); stroke-width: 1.2; stroke-dasharray: 4 4 }
.dry .liquid { stroke: none }

.pencil { stroke: var(--pen); stroke-width: 2.5; stroke-dasharray: 7 5 }
circle { fill: var(--pen) }
