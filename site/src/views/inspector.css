.inspector { border-color: var(--pen) }
h2 { display: flex; align-items: center; justify-content: space-between }
h2 button { font: 500 13px var(--font-sans); letter-spacing: 0 }
.name { background: #fff; color: var(--pen); font-weight: 600 }
button.short { justify-self: start }

/* On a phone, the settings come up from the bottom, so that the box stays in sight. */
@media screen and (width < 860px) {
  .inspector {
    position: fixed;
    inset: auto 0 0;
    z-index: 5;
    max-height: 46dvh;
    overflow-y: auto;
    border-radius: 10px 10px 0 0;
    box-shadow: 0 -4px 18px rgb(38 50 75 / 25%);
  }
}
