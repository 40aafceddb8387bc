/* The tabs wrap, so that a phone shows them all. */
.boxes { flex-wrap: wrap; row-gap: 0; height: auto }
.boxes :global([role="tab"]) { max-width: 100%; white-space: normal; overflow-wrap: anywhere }
