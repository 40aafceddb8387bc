.history { overflow-wrap: anywhere }
h3 { margin: 0; font: 700 19px var(--font-heading) }
