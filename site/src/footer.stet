// What's under the picture: the advice, Step and the instruments.
import ./game
import ./input { MainButton }
import ./instruments { Instruments }
import ./show_me
import ./words

pub view Footer() {
  <footer>
    <p id="advice" role="status">
      if game.is_showing { <em>"Watch. "</em> }
      {words.advice(game.heist)}
    </p>
    <StepButton/>
    <Instruments/>
  </footer>
}

view StepButton() {
  live label = if show_me.can_take_over {
    "Take over"
  } else if game.is_showing {
    "My turn"
  } else {
    "Step"
  }

  <button
    id={MainButton.step.id}
    class="primary step-surface"
    class.spent={not game.is_showing and not game.heist.stage.takes_steps()}
    class.wordy={game.is_showing}
    aria-label={@label}
    on.click={input.hear_step_click(event)}
    on.keydown={input.hear_step_key(event)}
    on.keyup.space.prevent={}
  >
    <strong>{@label}</strong>
    <small id="progress">"{game.heist.steps_this_trip()} of {game.heist.trip().size}"</small>
  </button>
}
