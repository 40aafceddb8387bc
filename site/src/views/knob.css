/* The button is larger than the knob that it draws, so that a wet thumb can find it. */
.knob {
  position: absolute;
  display: grid;
  place-content: center;
  width: 36px;
  min-width: 0;
  height: 30px;
  min-height: 0;
  margin: -10px 0 0 -18px;
  padding: 0;
  border: 0;
  border-radius: 15px;
  background: none;
  box-shadow: none;
  cursor: crosshair;
  touch-action: none;
}

.knob::before {
  content: "";
  box-sizing: border-box;
  width: 16px;
  height: 16px;
  border: 1.5px solid var(--ink);
  border-radius: 50%;
  background: radial-gradient(var(--ink) 2px, var(--substance) 2.6px);
  transition: scale 0.12s;
}

.knob:hover::before { scale: 1.3 }

.loose::before {
  content: "+";
  border: 0;
  background: var(--pen);
  box-shadow: 0 0 0 3px rgb(29 67 184 / 22%);
  color: #fff;
  font: 700 14px/16px var(--font-sans);
}
