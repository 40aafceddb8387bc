@import "stet/look";

@palette { color: #2f4b8f; gray: warm }

:root {
  --font-heading: "Iowan Old Style", "Palatino Linotype", Palatino, Georgia, "Liberation Serif", serif;
  --radius: 6px;
  --spacing: 3.5px;
  --bar-height: 48px;

  --desk: #e7dfcc;
  --paper: #fbf6e8;
  --label: #fffefa;
  --rule: #dbe4e6;
  --margin-rule: #e8b4ab;
  --edge: #cfc4a8;
  --ink: #26324b;
  --faint-ink: #5d6577;
  --pen: #1d43b8;
  --red-pencil: #b0362a;
  --red-wash: #fde9e4;
  --green-pencil: #2b6b3f;
  --highlight: #fdeeb8;
  --steel: #d9e0e6;
  --copper: #dd9a68;
  --wood: #cfa874;
  --fat: #f2c14e;
  --protein: #e59a8c;
}

body {
  background: var(--desk);
  color: var(--ink);
  font-variant-numeric: tabular-nums;
}

/* Ribbons, pictures and bars all take their color from the substance that they show. */
[data-substance="milk"] { --substance: #fff }
[data-substance="skim"] { --substance: #d8e9f6 }
[data-substance="cream"] { --substance: #fbe6a4 }
[data-substance="curd"] { --substance: #f7dfb4 }
[data-substance="cheese"] { --substance: #efb557 }
[data-substance="whey"] { --substance: #dde8a6 }
[data-substance="ricotta"] { --substance: #fdf1e0 }
[data-substance="spent_whey"] { --substance: #cfdcc0 }
[data-substance="butter"] { --substance: #f8da5e }
[data-substance="buttermilk"] { --substance: #f3ecd2 }
[data-substance="blend"] { --substance: #e4dcec }

.hint { margin: 0; color: var(--faint-ink); font-size: 13px; line-height: 1.4 }
.short { color: var(--red-pencil) }

/* An index card beside the sheet. */
.panel {
  display: grid;
  grid-template-columns: minmax(0, 1fr);
  align-content: start;
  gap: 7px;
  padding: 10px 14px 14px;
  border: 1px solid var(--edge);
  border-radius: 4px;
  background: var(--label);
  overflow-wrap: anywhere;
}

.panel h2 { margin: 0; padding-bottom: 5px; border-bottom: 1px solid var(--margin-rule); font: 700 19px var(--font-heading) }
.panel h3 { margin: 3px 0 0; font: 600 14px var(--font-sans) }

.line-menu { --picture-size: 22px }

/* A part of the sheet under the diagram. */
.record {
  --background: var(--paper);
  display: grid;
  grid-template-columns: minmax(0, 1fr);
  gap: 8px;
  padding: 16px 20px 20px;
  border-top: 1px solid var(--edge);
}

.record h2 { margin: 0; font: 700 19px var(--font-heading) }
.record :is(td, th) { height: auto; padding-block: 5px }
.record th:first-child { width: 36% }
.record tr:has(.total) { --row-background: var(--highlight); font-weight: 700 }

/* The balance's names wrap, so that its numbers are always in view. */
.accounts table { width: 100%; min-width: 0; table-layout: auto }
.accounts td:first-child { min-width: 0; overflow-wrap: anywhere }

/* A phone has no room for "Counted as". One rule hides its heading and its cells together. */
@media screen and (width <= 48rem) {
  .accounts tr > :nth-child(2) { display: none }
  .accounts :is(td, th) { padding-inline: 4px }
}

.handwritten { color: var(--pen); font: italic 700 15px var(--font-heading) }

/* A figure that was filled in is upright, so that it's told from a weight without color too. */
.handwritten.penciled { color: var(--faint-ink); font-style: normal; font-weight: 400 }

@media print {
  body { background: none }
  .screen-only { display: none !important }
  .record { break-inside: avoid }
}
