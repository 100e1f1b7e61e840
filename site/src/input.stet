// What every key, click and tap does, and where the focus goes afterward. The views only pass their
// events on to this file.
import browser
import ./choice { Choice }
import ./clock
import ./game
import ./show_me
import ./sound

// ---- What the player can ask for ----

// A press and a climb aren't commands, because it matters just when they were made.
pub type Command = choose(Choice) | start_over | go_on | show_me | toggle_sound

pub fn run(command: Command) {
  match command {
    :choose(choice) => game.begin(choice)
    :start_over => game.start_over()
    :go_on => game.go_on()
    :show_me => show_me.start()
    :toggle_sound => sound.toggle()
  }

  // Otherwise the next Space would work the same button again.
  return_focus()
}

// A press is timed by when it happened, and not by the last frame, so a slow screen is no handicap.
fn press(time_stamp: F64) {
  clock.catch_up(time_stamp)
  if show_me.can_take_over {
    show_me.take_over()
  } else if game.is_showing {
    run(:start_over)
  } else {
    game.step()
  }
}

// Show me makes its own choice at the rope.
fn climb(time_stamp: F64) {
  clock.catch_up(time_stamp)
  if not game.is_showing { game.climb() }
}

pub var is_help_open = false

pub fn open_help() {
  clock.set_paused(true)
  @is_help_open = true
}

pub action close_help() {
  skip if running

  clock.set_paused(false)
  @is_help_open = false

  // The dialog hands the focus back to its own button as it goes, but Space shouldn't reopen it.
  await next_draw()
  return_focus()
}

// ---- Keys ----

// The page hears every key but the help's. With no button focused, Space and Enter stand for the
// main button. Any other button keeps them for itself.
pub fn hear_page_key(event: KeyEvent) {
  stop_held_space(event)
  if has_modifier(event) { return }
  if event.target_is_self and take_space_or_enter(event) {
    match @main_button {
      :step => press(event.time_stamp)
      :go_on => run(:go_on)
    }
  }

  letter = letter_of(event)
  if letter == "r" { run(:start_over) }
  if letter == "c" and not event.repeat { climb(event.time_stamp) }
}

// Step is worked as a key goes down, since the click that follows comes too late to keep time by.
pub fn hear_step_key(event: KeyEvent) {
  if not has_modifier(event) and take_space_or_enter(event) { press(event.time_stamp) }
}

// A click on the help's words gives the dialog itself the focus, where the keys stand for Got it.
pub fn hear_help_key(event: KeyEvent) {
  if event.target_is_self and take_space_or_enter(event) { close_help() }
}

// Keeps Space and Enter from the browser, and says whether one has just gone down. A key that's
// held down is still only one press.
fn take_space_or_enter(event: KeyEvent) -> Bool {
  if event.key is not " " | "Enter" { return false }
  event.prevent_default()
  not event.repeat
}

// Space that's still held from a step mustn't work a button that has since taken the focus. The
// help's button calls this too, since the page doesn't hear a dialog's keys.
pub fn stop_held_space(event: KeyEvent) {
  if event.key == " " and event.repeat { event.prevent_default() }
}

fn has_modifier(event: KeyEvent) -> Bool { event.ctrl or event.meta or event.alt }

// A letter that isn't Latin counts as the key in its place on a US keyboard. Some alphabets write
// their vowels as marks, so those are letters too.
fn letter_of(event: KeyEvent) -> Text {
  goes_by_place = RegExp(`^(?!\p{Script=Latin})[\p{Letter}\p{Mark}]`, "u").test(event.key)
  (if goes_by_place { event.code.strip_prefix("Key") else "" } else { event.key }).lower_ascii()
}

// ---- Clicks and taps ----

// The page hears every pointer that goes down, and so does the help, which keeps its own from the
// page. A step is taken at once, for the same reason as with a key.
pub fn hear_pointer(event: PointerEvent) {
  @is_press_an_echo = is_echo(event)
  if @is_press_an_echo or event.button != 0 or not is_on_step_surface(event) { return }

  // A press that steps takes the keys back from any button that Tab had reached.
  if game.heist.stage.takes_steps() and has_own_keys(document.active_element) { return_focus() }
  press(event.time_stamp)
}

// The picture, the briefing and Step have this class. A button that lies on one isn't part of it.
fn is_on_step_surface(event: PointerEvent) -> Bool {
  target_of(event)?.closest(".step-surface, button")?.matches(".step-surface") else false
}

// A pointer or a key has stepped before its click comes, so this is for assistive technology.
pub fn hear_step_click(event: PointerEvent) {
  if not is_by_pointer(event) { press(event.time_stamp) }
}

// Climb waits for a whole click, since it can't be undone.
pub fn hear_climb_click(event: PointerEvent) { climb(event.time_stamp) }

fn is_by_pointer(click: PointerEvent) -> Bool { click.click_count > 0 }

fn target_of(event: PointerEvent) -> Element? { browser.event_of(event.handle)?.target_element }

// ---- Double clicks ----

// A button on a card or in the help goes away as it's worked, so the second half of a double click
// would land on whatever lay under it. That click is an echo, and does nothing. These limits are in
// milliseconds and pixels.
const echo_time = 500.0
const echo_reach = 30.0

data Click { time: F64, x: F64, y: F64 }

var last_card_click: Click? = none

// A press is judged as it goes down, and that holds for its click too, however late that comes.
var is_press_an_echo = false

// A click that a key or assistive technology makes has no echo.
pub fn note_card_click(event: PointerEvent) {
  if not is_by_pointer(event) { return }
  @last_card_click = Click { time: event.time_stamp, x: event.client_x, y: event.client_y }
}

fn is_echo(event: PointerEvent) -> Bool {
  first = @last_card_click else return false
  (across, down) = (event.client_x - first.x, event.client_y - first.y)
  event.time_stamp - first.time <= echo_time
    and across * across + down * down <= echo_reach * echo_reach
}

// The browser follows a press with a mousedown and a click. This catches an echo's on their way in,
// so that they can't move the focus, select a word or work a button.
pub fn drop_echo_clicks(page: HTMLElement) {
  page.on_mousedown(event => if @is_press_an_echo { event.prevent_default() }, capture: true)
  page.on_click(
    event => if @is_press_an_echo and event.detail > 0 { event.stop_propagation() },
    capture: true,
  )
}

// ---- The focus ----

// The button that Space and Enter work, unless Tab has reached another. `go_on` is the first on the
// card at the end of a night.
pub table MainButton | id: Literal {
  step               | "step"
  go_on              | "go-on"
}

live main_button = if game.shows_outcome { MainButton.go_on } else { MainButton.step }

fn return_focus() { Window.focus(@main_button.id) }

// Whether Space would do something else here than it does with no button focused. In the help it
// does what the only button there does.
fn has_own_keys(element: Element?) -> Bool {
  button = element?.closest("button") else return false
  button.id != @main_button.id and button.closest(".help") is none
}

// A mousedown moves the focus before anyone knows whether its click will be called off, and a click
// that works nothing mustn't change what the keys do. Where the move makes no difference it's left
// alone, so that words can still be selected.
pub fn hold_focus(event: PointerEvent) {
  if has_own_keys(target_of(event)) or has_own_keys(document.active_element) {
    event.prevent_default()
  }
}
