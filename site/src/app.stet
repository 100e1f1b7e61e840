// The page's layout.
import browser
import ./canvases { Scene }
import ./cards { Briefing, EndOfShow, Outcome }
import ./clock
import ./game
import ./header { Header }
import ./heist { Heist }
import ./input { MainButton }
import ./instruments { Instruments }
import ./rehearsal
import ./saves
import ./show_me
import ./sound
import ./treasury { Treasury, haul_of }
import ./words

with clock.Frames = clock.ScreenFrames {}

// Time passes only by the clock, which also plays Show me's moves.
claim never uses Heist.tick except [clock.catch_up]
claim never uses show_me.play except [clock.catch_up]

// Only the player and Show me can step or climb, and they do it through the game.
claim never uses Heist.step except [game.step]
claim never uses Heist.climb except [game.climb]
claim never uses game.step except [input.press, show_me.play]
claim never uses game.climb except [input.climb, show_me.play]

// The player runs the clock on before each move, and Show me moves only when one is due.
claim before Heist.step(_) {
  clock.catch_up returned _ or rehearsal.is_step_due returned true
}

claim before Heist.climb(_) {
  clock.catch_up returned _ or rehearsal.is_climb_due returned true
}

// Show me neither steps nor climbs for her once the player has the controls.
claim before game.step() { game.is_showing or clock.catch_up returned _ }
claim before game.climb() { game.is_showing or clock.catch_up returned _ }

// There's only something to take over while Show me has her on foot or at the rope.
claim before show_me.take_over() { game.is_showing and game.heist.stage.takes_steps() }

// A night that's shown saves no stars, even if it's taken over.
claim before saves.add_stars(_, _) { game.control == :own }

// Gold is added only for the player's own escape, and by the clock.
claim never uses Treasury.add except [saves.add_haul]
claim never uses saves.add_haul except [game.tick_heist]
claim before saves.add_haul(haul) { game.control == :own and haul_of(game.heist) == some(haul) }

// A heist that's over gets no more ticks, so no later one can add its gold again.
claim before game.tick_heist() { not game.heist.stage.is_over() }

// <main> holds the focus whenever no button does. With nothing focused it would get only a copy of
// each key, stamped with the time at which that was handled.
view Page() {
  <main
    class="game dark"
    tabindex="-1"
    autofocus
    on.mount={input.drop_echo_clicks(element)}
    on.keydown={input.hear_page_key(event)}
    on.pointerdown={input.hear_pointer(event)}
    on.mousedown={input.hold_focus(event)}
    on.pointerup={sound.wake()}
  >
    <Header/>
    <div class="stage">
      <Scene/>
      if game.is_showing {
        if game.shows_outcome { <EndOfShow/> }
      } else if game.shows_outcome {
        <Outcome heist={game.heist}/>
      } else if game.heist.stage == :waiting {
        <Briefing choice={game.heist.choice}/>
      } else if game.heist.stage == :at_rope {
        <ClimbButton/>
      }
    </div>
    <footer>
      <p id="advice" role="status">
        if game.is_showing { <em>"Watch. "</em> }
        {words.advice(game.heist)}
      </p>
      <StepButton/>
      <Instruments/>
    </footer>
  </main>
}

view StepButton() {
  live label = if show_me.can_take_over {
    "Take over"
  } else if game.is_showing {
    "My turn"
  } else {
    "Step"
  }

  <button
    id={MainButton.step.id}
    class="primary step-surface"
    class.spent={not game.is_showing and not game.heist.stage.takes_steps()}
    class.wordy={game.is_showing}
    aria-label={@label}
    on.click={input.hear_step_click(event)}
    on.keydown={input.hear_step_key(event)}
    on.keyup.space.prevent={}
  >
    <strong>{@label}</strong>
    <small id="progress">"{game.heist.steps_this_trip()} of {game.heist.trip().size}"</small>
  </button>
}

view ClimbButton() {
  <button
    id="climb"
    class="primary"
    aria-label="Climb"
    aria-keyshortcuts="C"
    on.click={input.hear_climb_click(event)}
  >
    "Climb"
    <kbd>"C"</kbd>
  </button>
}
