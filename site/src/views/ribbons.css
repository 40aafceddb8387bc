path {
  fill: none;
  transition: stroke-width 0.3s, stroke 0.3s;
}

.bank { stroke: var(--ink) }
.liquid { stroke: var(--substance) }
.by-fat .liquid { stroke: var(--fat) }
.by-protein .liquid { stroke: var(--protein) }
.arrow { fill: var(--ink) }

.dry .bank { stroke: var(--faint-ink); stroke-width: 1.2; stroke-dasharray: 4 4 }
.dry .liquid { stroke: none }

.pencil { stroke: var(--pen); stroke-width: 2.5; stroke-dasharray: 7 5 }
circle { fill: var(--pen) }

/* The lines into and out of the picked box are seen to run. */
.current { stroke: var(--pen); stroke-width: 3; stroke-dasharray: 0 12; stroke-linecap: round }

@media (prefers-reduced-motion: no-preference) {
  .current { animation: run 0.6s linear infinite }
}

@keyframes run {
  to { stroke-dashoffset: -12 }
}
