// Keeps the keyboard's focus in a panel when a button goes, or turns off, as it's pressed.
//
// Any such button needs an element round it that can take the focus. Give that element
// `tabindex={focus.keeper}`, unless Tab already stops at it. Then:
// - A button that goes needs nothing more. Stet hands the focus to the nearest such element.
// - A button that turns off also has to call `focus.pass_on` with that element's id, since nothing
//   is removed, and the browser just drops the focus.

// An element with this tabindex can be given the focus, but Tab passes it by.
pub const keeper = -1

// Only a press by key passes it on.
pub fn pass_on(press: PointerEvent, keeper_id: Str) {
  if press.click_count == 0 { Window.focus(keeper_id) }
}
