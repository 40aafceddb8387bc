.desk {
  max-width: 1440px;
  margin-inline: auto;
  padding: 0 12px 32px;
  background: none;
  color: var(--ink);
}

.sheet {
  min-width: 0;
  border: 1px solid var(--edge);
  border-radius: 4px;
  background: var(--paper);
  box-shadow: 0 2px 12px rgb(70 55 20 / 14%);
}

main { display: grid; grid-template-columns: 304px minmax(0, 1fr); align-items: start; gap: 12px }

aside {
  position: sticky;
  top: var(--bar-height);
  display: grid;
  gap: 10px;
  max-height: calc(100dvh - var(--bar-height) - 8px);
  overflow-y: auto;
  scrollbar-width: thin;
}

aside > .hint { padding-inline: 14px; color: var(--ink) }

/* A box's settings take the morning's place. On a phone they lie over the page, so nothing jumps. */
@media screen and (width >= 860px) {
  .set-aside { display: none }
}

@media screen and (width < 860px) {
  .desk { --bar-height: 0px; padding-inline: 8px }
  main { grid-template-columns: minmax(0, 1fr) }
  aside { position: static; max-height: none }
}

@media print {
  .desk { padding: 0; zoom: 0.72; print-color-adjust: exact }
  main { display: flex; flex-direction: column-reverse; align-items: stretch }
  aside { position: static; grid-template-columns: 1fr 1fr; max-height: none; break-inside: avoid }
  .sheet { background: none; box-shadow: none }
}
