.answer {
  display: grid;
  gap: 4px;
  padding: 8px 10px;
  border-radius: 4px;
  background: var(--highlight);
}

.answer strong { font: 700 16px/1.25 var(--font-heading) }
.answer p { margin: 0; font-size: 13px; line-height: 1.35 }
.missed { background: var(--red-wash) }
.missed strong:first-child { color: var(--red-pencil) }
