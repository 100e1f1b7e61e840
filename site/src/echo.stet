// A button on a card or in the help goes away as it's worked, so the second half of a double click
// would land on whatever lay under it. That click is an echo, and does nothing.
import browser

// In milliseconds and pixels.
const longest_delay = 500.0
const reach = 30.0

data Click { time: F64, x: F64, y: F64 }

// The latest click that worked such a button.
var worked: Click? = none

// A press is judged as it goes down, and that holds for its click too, however late that comes.
var was_echo = false

pub fn is_echo(press: PointerEvent) -> Bool {
  first = @worked else return false
  (across, down) = (press.client_x - first.x, press.client_y - first.y)
  press.time_stamp - first.time <= longest_delay and across * across + down * down <= reach * reach
}

// The help calls this as well as the page, which doesn't hear a dialog's presses.
pub fn hear_press(event: PointerEvent) { @was_echo = is_echo(event) }

// A key or assistive technology makes a click whose count is 0. It has no echo, and never is one.
pub view CardButton(on.work, children: view(), ...button) {
  fn hear_click(event: PointerEvent) {
    if event.click_count > 0 {
      @worked = Click { time: event.time_stamp, x: event.client_x, y: event.client_y }
    }

    on.work()
  }

  <button ... on.click={hear_click(event)}>children()</button>
}

// Keeps an echo from working any button in the page, moving the focus or selecting a word.
pub fn muffle(page: HTMLElement) {
  page.on_click(
    event => if @was_echo and event.detail > 0 { event.stop_propagation() },
    capture: true,
  )
  page.on_mousedown(event => if @was_echo { event.prevent_default() }, capture: true)
}
