// The whole page, and the claims about all that it can do. A claim covers every handler and task
// only if it's in this file, so those about the game are here, and not beside its code.
import browser
import ./canvases { Scene }
import ./cards { Overlay }
import ./clock
import ./footer { Footer }
import ./game
import ./header { Header }
import ./heist { Heist }
import ./input
import ./rehearsal
import ./saves
import ./show_me
import ./sound
import ./treasury { Treasury, haul_of }

with clock.Frames = clock.ScreenFrames {}

// Time passes only by the clock, which also plays Show me's moves.
claim never uses Heist.tick except [clock.catch_up]
claim never uses show_me.play except [clock.catch_up]

// Only the player and Show me can step or climb, and they do it through the game.
claim never uses Heist.step except [game.step]
claim never uses Heist.climb except [game.climb]
claim never uses game.step except [input.press, show_me.play]
claim never uses game.climb except [input.climb, show_me.play]

// The player runs the clock on before each move, and Show me moves only when one is due.
claim before Heist.step(_) {
  clock.catch_up returned _ or rehearsal.is_step_due returned true
}

claim before Heist.climb(_) {
  clock.catch_up returned _ or rehearsal.is_climb_due returned true
}

// Show me neither steps nor climbs for her once the player has the controls.
claim before game.step() { game.is_showing or clock.catch_up returned _ }
claim before game.climb() { game.is_showing or clock.catch_up returned _ }

// There's only something to take over while Show me has her on foot or at the rope.
claim before show_me.take_over() { game.is_showing and game.heist.stage.takes_steps() }

// A night that's shown saves no stars, even if it's taken over.
claim before saves.add_stars(_, _) { game.control == :own }

// Gold is added only for the player's own escape, and by the clock.
claim never uses Treasury.add except [saves.add_haul]
claim never uses saves.add_haul except [game.tick_heist]
claim before saves.add_haul(haul) { game.control == :own and haul_of(game.heist) == some(haul) }

// A heist that's over gets no more ticks, so no later one can add its gold again.
claim before game.tick_heist() { not game.heist.stage.is_over() }

// <main> holds the focus whenever no button does. With nothing focused it would get only a copy of
// each key, stamped with the time at which that was handled.
view Page() {
  <main
    class="game dark"
    tabindex="-1"
    autofocus
    on.mount={input.drop_echo_clicks(element)}
    on.keydown={input.hear_page_key(event)}
    on.pointerdown={input.hear_pointer(event)}
    on.mousedown={input.hold_focus(event)}
    on.pointerup={sound.wake()}
  >
    <Header/>
    <div class="stage">
      <Scene/>
      <Overlay/>
    </div>
    <Footer/>
  </main>
}
