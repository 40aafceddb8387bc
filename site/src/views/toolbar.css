.toolbar {
  --picture-size: 24px;
  position: sticky;
  top: var(--bar-height);
  z-index: 3;
  display: flex;
  align-items: center;
  gap: 2px;
  padding: 4px 12px 4px 20px;
  overflow-x: auto;
  border-block: 1px solid var(--edge);
  background: #f4edd9;
  scrollbar-width: thin;
}

.hint { margin-right: 4px }
button { flex: none; gap: 4px; padding-inline: 8px; color: var(--ink); font-size: 13px }
