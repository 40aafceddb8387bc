h2 { display: flex; align-items: baseline; justify-content: space-between }
h2 small { color: var(--faint-ink); font: 400 11px var(--font-sans); letter-spacing: 0 }
ul { display: grid; gap: 2px; margin: 0; padding: 0; list-style: none }

.yield {
  --picture-size: 26px;
  display: grid;
  grid-template-columns: auto minmax(0, 1fr) auto 56px;
  align-items: center;
  gap: 8px;
  margin: 0;
  font-size: 14px;
  line-height: 1.15;
}

.fat-bar { border-radius: 2px; background: var(--paper); box-shadow: inset 0 0 0 1px var(--desk) }

.fat-bar span {
  display: block;
  border-radius: 2px;
  background: var(--fat);
  font-size: 11px;
  line-height: 16px;
  text-indent: 4px;
  white-space: nowrap;
  transition: width 0.3s;
}
