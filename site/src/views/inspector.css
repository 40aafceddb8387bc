.inspector { border-color: var(--pen) }
h2 { display: flex; align-items: center; justify-content: space-between }
h2 button { font: 500 13px var(--font-sans); letter-spacing: 0 }
input { background: #fff; color: var(--pen); font-weight: 600 }
button.short { justify-self: start }
