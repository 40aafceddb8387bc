header {
  --picture-size: 30px;
  position: sticky;
  top: 0;
  z-index: 4;
  display: flex;
  align-items: center;
  gap: 2px;
  height: var(--bar-height);
  background: var(--desk);
}

h1 {
  display: flex;
  align-items: center;
  gap: 8px;
  margin: 0 auto 0 0;
  font: 700 21px/1 var(--font-heading);
}

h1 i { font-weight: 400; white-space: nowrap }
button { flex: none; color: var(--ink) }
.tool { padding-inline: 9px }
.tool:not(.worded) .caption { display: none }
.lenses { display: flex; align-items: center; gap: 8px; margin-right: 24px; white-space: nowrap }

@media (width < 1200px) {
  .caption { display: none }
}

@media (width < 860px) {
  header { position: static; flex-wrap: wrap; gap: 4px 0; height: auto; padding-block: 8px }
  h1 { font-size: 17px }
  h1 i { display: block }
  .tool { min-width: 0; padding-inline: 6px }
  .lenses { order: 1; justify-content: center; width: 100%; margin: 0 }
}

@media (width < 360px) {
  .tool { padding-inline: 3px }
}
