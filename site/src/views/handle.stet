import ../state/dragging { Held }

// A button that can be dragged as well as pressed.
pub view Handle(held: Held, on.press, children: view(), ...button) {
  <button
    type="button"
    on.pointerdown={dragging.grab(held, event)}
    on.pointermove={dragging.follow(event)}
    on.pointerup={dragging.release(event)}
    on.pointercancel={dragging.cancel()}
    on.click={if dragging.is_plain_click(event) { on.press() }}
    ...
  >
    children()
  </button>
}
