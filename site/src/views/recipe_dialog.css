.recipes {
  display: grid;
  grid-template-columns: repeat(auto-fill, minmax(min(300px, 100%), 1fr));
  gap: 10px;
}

button {
  --picture-size: 52px;
  display: grid;
  grid-template-columns: auto 1fr;
  align-content: center;
  gap: 0 12px;
  height: auto;
  padding: 12px;
  background: var(--label);
  color: var(--ink);
  font-weight: 400;
  text-align: start;
  white-space: normal;
}

button:hover { background: var(--highlight) }
button :global(svg) { grid-row: span 2 }
strong { font: 700 18px var(--font-heading) }
