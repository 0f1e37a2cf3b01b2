// Keeps the second half of a double click from acting on whatever the first half left under it.

// The next row or point may take the place of what's removed, behind the very same button.
pub view RemoveButton(on.remove, children: view(), ...button) {
  <button on.click={if event.click_count <= 1 { on.remove() }} ...>
    children()
  </button>
}

// A press doesn't say how many clicks came before it, so it's known by its time and place.
const echo_milliseconds = 500.0
const echo_pixels = 16.0

var answer: (F64, F64, F64)? = none

// This goes round a dialog, which vanishes at the first click on its button and may uncover the
// board.
pub view EchoGuard(children: view()) {
  <div on.pointerup={@answer = (event.client_x, event.client_y, event.time_stamp)}>children()</div>
}

// Whether a press is the second half of a double click that answered a question.
pub fn is_echo(press: PointerEvent) -> Bool {
  (x, y, time) = @answer else return false
  press.time_stamp - time < echo_milliseconds
    and (press.client_x - x).hypot(press.client_y - y) < echo_pixels
}
