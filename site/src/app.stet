// The page's layout, and its keys.
import ./canvases { Scene }
import ./game
import ./instruments { Instruments }
import ./words

// A key that's held down is still only one press.
fn hear_key(event: KeyEvent) {
  if event.ctrl or event.meta or event.alt { return }
  if event.key is " " | "Enter" {
    event.prevent_default()
    if not event.repeat { game.press(event.time_stamp) }
  }
}

view Page() {
  <main class="game dark" on.keydown={hear_key(event)}>
    <header><h1>"Across the Sleeping Giant"</h1></header>
    <div class="stage"><Scene/></div>
    <footer>
      <p id="advice" role="status">{words.advice(game.heist)}</p>
      <StepButton/>
      <Instruments/>
    </footer>
  </main>
}

// This steps as the pointer goes down, since a click comes too late to keep time by. A click with
// no pointer behind it comes from assistive technology.
view StepButton() {
  <button
    id="step"
    class="primary"
    aria-label="Step"
    on.pointerdown={if event.button == 0 { game.press(event.time_stamp) }}
    on.click={if event.click_count == 0 { game.press(event.time_stamp) }}
    on.keyup.space.prevent={}
  >
    <strong>"Step"</strong>
    <small id="progress">"{game.heist.steps_taken()} of {game.heist.route.size}"</small>
  </button>
}
