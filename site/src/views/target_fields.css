.fix { font-size: 14px; font-weight: 400 }
.dial { display: grid; grid-template-columns: 1fr 62px auto; align-items: center; gap: 8px }
.dial input { width: 100%; min-width: 0 }

.ratio {
  padding-inline: 7px;
  background: #fff;
  color: var(--pen);
  font-size: 15px;
  font-weight: 600;
}

.ratio:invalid { border-color: var(--red-pencil) }

.answer {
  display: grid;
  gap: 4px;
  padding: 8px 10px;
  border-radius: 4px;
  background: var(--highlight);
}

.answer strong { font: 700 16px/1.25 var(--font-heading) }
.answer p { margin: 0; font-size: 13px; line-height: 1.35 }
.missed { background: var(--red-wash) }
.missed strong:first-child { color: var(--red-pencil) }
