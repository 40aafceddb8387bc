.desk { max-width: 1440px; margin-inline: auto; padding: 0 12px 32px; background: none; color: var(--ink) }

.sheet {
  min-width: 0;
  border: 1px solid var(--edge);
  border-radius: 4px;
  background: var(--paper);
  box-shadow: 0 2px 12px rgb(70 55 20 / 14%);
}

main { display: grid; grid-template-columns: 304px minmax(0, 1fr); align-items: start; gap: 12px }

aside {
  position: sticky;
  top: var(--bar-height);
  display: grid;
  gap: 10px;
  max-height: calc(100dvh - var(--bar-height) - 8px);
  overflow-y: auto;
  scrollbar-width: thin;
}
