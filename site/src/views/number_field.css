label { gap: 2px; min-width: 0; color: var(--faint-ink); font-size: 12px; font-weight: 400 }
.input { gap: 3px; min-width: 0; padding-inline: 7px; background: #fff }

.input :global(input) {
  width: 100%;
  min-width: 0;
  padding-inline: 0;
  color: var(--pen);
  font-size: 15px;
  font-weight: 600;
}

.input:has(:global(:invalid)) { border-color: var(--red-pencil) }
.unit { margin: 0; padding: 0; white-space: nowrap; font-size: 12px }
