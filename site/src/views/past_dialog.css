/* The tabs wrap, so that a phone shows them all. */
.boxes { flex-wrap: wrap; height: auto }
