.history { grid-template-columns: minmax(0, 1fr) }
p { overflow-wrap: anywhere }
h3 { margin: 0; font: 700 19px var(--font-heading) }
.offer { min-height: 52px; padding: 8px 12px; border-radius: 4px; background: var(--highlight) }
.offer p { flex: 1 1 12em; margin: 0; outline: none; font-weight: 600 }
