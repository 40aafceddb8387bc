.marked {
  display: inline-block;
  width: 8px;
  height: 8px;
  margin-inline-end: 4px;
  border-radius: 50%;
  background: var(--pen);
  vertical-align: 1px;
}

/* On a phone the words wrap and the numbers close up, so that a whole row is in view. */
@media (width <= 48rem) {
  .past-makes { margin-inline: 0; padding-inline: 0 }
  .past-makes :global(table) { width: 100%; min-width: 0; table-layout: auto }
  .past-makes :global(:is(td, th)) { min-width: 0; padding-inline: 3px; font-size: 13px }
  .past-makes :global(th), .past-makes :global(th *), .short { white-space: normal }
  .handwritten { font-size: 14px }
}
