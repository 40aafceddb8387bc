.box {
  display: flex;
  align-items: center;
  justify-content: start;
  gap: 6px;
  width: 100%;
  padding: 0 8px 0 6px;
  border: 1.5px solid var(--ink);
  border-radius: 8px;
  background: var(--label);
  box-shadow: 2px 2px 0 rgb(38 50 75 / 16%);
  color: var(--ink);
  font-weight: 400;
  line-height: 1.25;
  text-align: start;
  white-space: normal;
  cursor: grab;
  /* The look shrinks a button while it's pressed, which would pull a box away from its lines. */
  scale: none;
  transform: none;
  scroll-margin: 110px 20px;
}

.about { display: grid; flex: 1; min-width: 0 }

strong {
  display: -webkit-box;
  overflow: hidden;
  -webkit-box-orient: vertical;
  -webkit-line-clamp: 2;
  font: 700 15px/1.15 var(--font-heading);
  overflow-wrap: anywhere;
}

.summary { max-height: 2lh; overflow: hidden; color: var(--faint-ink); font-size: 12px }

.lost {
  display: grid;
  color: var(--red-pencil);
  font-size: 11px;
  text-align: end;
  white-space: nowrap;
}

.kind-product { background: var(--highlight) }
.kind-product .summary { color: var(--ink); font-size: 15px; font-weight: 700 }
.kind-loss { border: 1.5px dashed var(--red-pencil); box-shadow: none }
.kind-loss .summary, .kind-cave .summary { color: var(--red-pencil) }

.lacking { border-color: var(--red-pencil); background: var(--red-wash) }
.lacking .summary { color: var(--red-pencil); font-weight: 700 }

.box:hover { box-shadow: 0 0 0 3px rgb(29 67 184 / 18%) }
.box[aria-pressed="true"] { border-color: var(--pen); box-shadow: 0 0 0 3px rgb(29 67 184 / 45%) }
.box.looped { outline: 3px dashed var(--red-pencil); outline-offset: 3px }
.box.aimed-at { outline: 3px dashed var(--pen); outline-offset: 3px }

/* A finger scrolls the paper, unless it's on the box that's picked. */
.box[aria-pressed="true"] { touch-action: none }

/* On a phone, a picked box is scrolled clear of its settings. */
@media (width < 860px) {
  .box { scroll-margin-bottom: calc(46dvh + 100px) }
}
