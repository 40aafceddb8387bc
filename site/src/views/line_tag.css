.tag {
  position: absolute;
  display: grid;
  grid-template: 14px 22px 15px / minmax(0, 1fr) 58px;
  align-items: center;
  padding: 2px 6px;
  border: 1px solid var(--edge);
  border-radius: 4px;
  background: color-mix(in srgb, var(--substance) 45%, var(--label));
  line-height: 1;
  white-space: nowrap;
}

.what { grid-area: 1 / 1 / 2 / 3; font: italic 13px/1 var(--font-heading) }
.predicted { grid-area: 2 / 1; font-size: 14px }

.makeup {
  grid-area: 3 / 1 / 4 / 3;
  color: var(--faint-ink);
  font-size: 11px;
  font-variant-numeric: normal;
}

.blank {
  grid-area: 2 / 2;
  width: 100%;
  height: 21px;
  min-height: 0;
  padding: 0 1px;
  border: 0;
  border-bottom: 1px solid var(--faint-ink);
  border-radius: 0;
  background: none;
  box-shadow: none;
  text-align: center;
}

.blank::placeholder { color: var(--faint-ink); font-size: 12px; font-weight: 400 }
.blank:focus { background: #fff }
.blank:invalid { background: var(--red-wash); color: var(--red-pencil) }

.mark {
  position: absolute;
  top: -11px;
  right: -6px;
  padding: 3px 6px;
  border-radius: 9px;
  color: #fff;
  font-size: 11px;
  font-weight: 700;
}

.close { background: var(--green-pencil) }
.inherited, .made_up { background: var(--faint-ink) }
.under { background: var(--red-pencil) }
.over { background: var(--pen) }

@media print {
  .blank::placeholder { color: transparent }
}
