.titled {
  --background: var(--paper);
  --popover: var(--paper);
  width: 860px;
  max-width: calc(100vw - 24px);
  background: var(--paper);
  color: var(--ink);
}

h2 { margin: 0; font: 700 24px var(--font-heading) }
