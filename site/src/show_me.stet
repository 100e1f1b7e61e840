// Show me, which plays a night by itself until the player takes over.
import ./game
import ./rehearsal

pub live can_take_over = game.is_showing and game.heist.stage.takes_steps()

pub fn start() { game.begin(game.heist.choice, control: :shown) }

// Makes whichever move is due at this tick.
pub fn play() {
  if game.is_showing and rehearsal.is_climb_due(game.heist) { game.climb() }
  if game.is_showing and rehearsal.is_step_due(game.heist) { game.step() }
}

// If Show me hasn't taken a step yet, every step will be the player's own.
pub fn take_over() {
  // It's just one step, and Show me has let go by then.
  claim game.step.calls.size == 1
  claim before game.step() { game.control != :shown }

  // None of Show me's steps can pass for the player's own, and so be saved.
  claim before game.step() { (game.control == :own) == (game.heist.steps_taken() == 0) }

  game.hand_over(if game.heist.stage == :waiting { :own } else { :taken_over })
  game.step()
}
