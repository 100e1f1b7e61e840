// Keeps a pointer from changing what Space and Enter do. Only Tab does that, or a click that works
// something and then says where the focus goes.
import browser
import ./game

// Whether Space would do something else here than it does with no button focused. In the help it
// does what the only button there does.
fn has_own_keys(element: Element?) -> Bool {
  button = element?.closest("button") else return false
  button.id != game.main_button and button.closest(".help") is none
}

// A mousedown moves the focus before anyone knows whether its click will be called off. Where that
// makes no difference it's left alone, so that words can still be selected.
pub fn hold(event: PointerEvent) {
  target = browser.event_of(event.handle)?.target_element
  if has_own_keys(target) or has_own_keys(document.active_element) { event.prevent_default() }
}

// A press that steps takes the keys back from any button that Tab had reached.
pub fn take_back() {
  if has_own_keys(document.active_element) { game.return_focus() }
}
