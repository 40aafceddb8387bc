.titled {
  --background: var(--paper);
  --popover: var(--paper);
  width: 860px;
  max-width: calc(100vw - 24px);
  background: var(--paper);
  color: var(--ink);
}

h2 { margin: 0; font: 700 24px var(--font-heading) }

/* One with tabs hangs from the top, so that they stay put when the panel's height changes. */
.titled:has(:global([role="tablist"])) { margin-top: 16px }

@media (width < 480px) {
  .titled:has(:global([role="tablist"])) { padding-inline: 10px }
}
