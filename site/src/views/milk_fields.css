.supply { display: grid; grid-template-columns: 1.4fr 1fr 1fr; gap: 8px }

.seasons {
  display: flex;
  align-items: center;
  justify-content: space-between;
  color: var(--faint-ink);
  font-size: 12px;
}

.seasons button { padding-inline: 7px; color: var(--ink); font-size: 12px }
