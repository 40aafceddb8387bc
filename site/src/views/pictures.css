.picture {
  flex: none;
  width: var(--picture-size, 40px);
  height: var(--picture-size, 40px);
  fill: none;
  stroke: var(--ink);
  stroke-width: 1.4;
  stroke-linecap: round;
  stroke-linejoin: round;
}

.steel { fill: var(--steel) }
.copper { fill: var(--copper) }
.wood { fill: var(--wood) }
.milk { fill: #fff }
.fat { fill: var(--fat) }
.goods { fill: var(--substance) }
