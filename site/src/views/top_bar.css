header {
  --picture-size: 30px;
  position: sticky;
  top: 0;
  z-index: 4;
  display: flex;
  align-items: center;
  gap: 2px;
  height: var(--bar-height);
  background: var(--desk);
}

h1 { display: flex; align-items: center; gap: 8px; margin: 0 auto 0 0; font: 700 21px/1 var(--font-heading) }
h1 i { font-weight: 400; white-space: nowrap }
button { flex: none; color: var(--ink) }
