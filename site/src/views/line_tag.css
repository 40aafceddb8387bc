.tag {
  position: absolute;
  display: grid;
  grid-template: 14px 22px 15px / minmax(0, 1fr) 58px;
  align-items: center;
  padding: 2px 6px;
  border: 1px solid var(--edge);
  border-radius: 4px;
  background: color-mix(in srgb, var(--substance) 45%, var(--label));
  line-height: 1;
  white-space: nowrap;
}

.what { grid-area: 1 / 1 / 2 / 3; font: italic 13px/1 var(--font-heading) }
.predicted { grid-area: 2 / 1; font-size: 14px }
.makeup { grid-area: 3 / 1 / 4 / 3; color: var(--faint-ink); font-size: 11px; font-variant-numeric: normal }
