// A valve's slider, which a finger can scroll the page from.
import browser
import ../rules/fluids { Opening }

// A browser decides whether a touch is a scroll before it has gone this many pixels.
const scroll_slop = 16.0

// The browser moves a slider as soon as a finger lands on it, before it's known what for. So that
// move is held back until the finger has lifted or gone sideways. Neither is reported of a finger
// that the browser has taken for scrolling.
pub view Slider(opening: Opening, on.move: Opening, ...input) {
  var landing: PointerEvent? = none
  var is_holding_back = false
  var held_back: Opening? = none

  // How far across, and how far up or down, this pointer is from where it landed.
  fn travel(pointer: PointerEvent) -> (F64, F64)? {
    landed = try @landing
    if pointer.id != landed.id { return none }
    ((pointer.client_x - landed.client_x).abs(), (pointer.client_y - landed.client_y).abs())
  }

  fn let_through() {
    @is_holding_back = false
    if @held_back.take() is some(wanted) { on.move(wanted) }
  }

  fn forget_touch() {
    @is_holding_back = false
    @held_back = none
  }

  <input
    type="range"
    min="0"
    max="100"
    value={opening}
    on.input={if @is_holding_back { @held_back = value } else { on.move(value) }}
    on.pointerdown={
      forget_touch()
      @landing = event
    }
    on.touchstart={
      @is_holding_back = true

      // A touch that can't be canceled has landed on a moving page, and is only catching it.
      if browser.event_of(event.handle)?.cancelable == false { @landing = none }
    }
    on.pointermove={
      if travel(event) is some((across, upright)) and across > max(upright, scroll_slop) {
        let_through()
      }
    }
    on.pointerup={
      if travel(event) is some((_, upright)) and upright <= scroll_slop { let_through() }
    }
    on.touchend={forget_touch()}
    on.touchcancel={forget_touch()}
    ...
  />
}
