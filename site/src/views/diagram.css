#frame { overflow: auto hidden; scroll-margin-top: 140px }

#paper {
  position: relative;
  min-width: 100%;
  min-height: 560px;
  background:
    linear-gradient(90deg, transparent 9px, var(--margin-rule) 9px 10px, transparent 10px 12px, var(--margin-rule) 12px 13px, transparent 13px),
    repeating-linear-gradient(transparent 0 23px, var(--rule) 23px 24px);
}

/* These two have no size of their own, and all that they hold is placed from their corner. */
.drawing { position: absolute; top: 0; transform-origin: 0 0 }

svg {
  position: absolute;
  width: 1px;
  max-width: none;
  height: 1px;
  overflow: visible;
  pointer-events: none;
}

.station { position: absolute }

.invitation {
  max-width: 26em;
  margin: 0 auto;
  padding: 120px 24px 0;
  color: var(--faint-ink);
  font: italic 19px/24px var(--font-heading);
  text-align: center;
}

@media print {
  #paper { zoom: var(--print-zoom); background: none }
}
