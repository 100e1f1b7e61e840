// What lies over the picture: a card before and after a heist, and Climb at the rope.
import ./choice { Choice }
import ./game
import ./heist { Heist }
import ./input { MainButton }
import ./night { Night }
import ./saves
import ./stars { Goal }
import ./words

pub view Overlay() {
  if game.is_showing {
    if game.shows_outcome { <EndOfShow/> }
  } else if game.shows_outcome {
    <Outcome heist={game.heist}/>
  } else if game.heist.stage == :waiting {
    <Briefing choice={game.heist.choice}/>
  } else if game.heist.stage == :at_rope {
    <ClimbButton/>
  }
}

view ClimbButton() {
  <button
    id="climb"
    class="primary"
    aria-label="Climb"
    aria-keyshortcuts="C"
    on.click={input.hear_climb_click(event)}
  >
    "Climb"
    <kbd>"C"</kbd>
  </button>
}

view Briefing(choice: Choice) {
  <section class="overlay-card briefing step-surface">
    match choice {
      :night(night) => {
        <h2><small>"Night {night.number()} "</small>{night.title}</h2>
        <p>{words.briefing(night)}</p>
      }
      :hoard => {
        <h2>"The Hoard"</h2>
        <p>{words.hoard_briefing}</p>
        <p class="winnings">{words.winnings(saves.winnings)}</p>
      }
    }
    <div class="row">
      <p class="prompt">"Tap or press " <kbd>"Space"</kbd> " to step"</p>
      <CardButton class="small" on.work={input.run(:show_me)}>"Show me"</CardButton>
    </div>
  </section>
}

view Outcome(heist: Heist) {
  <section class="overlay-card outcome" aria-label="Outcome">
    <h2>{words.headline(heist)}</h2>
    <p>{words.summary(heist)}</p>
    if game.receipt is some(receipt) { <p class="winnings">{words.receipt(receipt)}</p> }
    if heist.stage == :escaped and heist.choice is :night(night) {
      <Goals heist={heist} night={night}/>
    }
    if heist.stage == :escaped and game.control == :taken_over {
      <p class="winnings">{words.not_kept(heist.choice)}</p>
    }
    <div class="row">
      if game.next_night is not none {
        <GoOn label="Next night"/>
        <CardButton on.work={input.run(:start_over)}>"Try again"</CardButton>
      } else {
        <GoOn label="Try again"/>
      }
      if heist.stage != :escaped {
        <CardButton on.work={input.run(:show_me)}>"Show me"</CardButton>
      }
    </div>
  </section>
}

view EndOfShow() {
  <section class="overlay-card outcome" aria-label="Outcome">
    <h2>"That's how it's done"</h2>
    <p>"In the trace below, each step starts a swing, and the steps after it flatten it."</p>
    <div class="row">
      <GoOn label="Let me try"/>
    </div>
  </section>
}

view GoOn(label: Str) {
  <CardButton id={MainButton.go_on.id} class="primary" autofocus on.work={input.run(:go_on)}>
    {label}
  </CardButton>
}

// A button that goes away with its card, or with the help, so that a double click has to count
// once.
pub view CardButton(on.work, children: view(), ...button) {
  fn hear_click(event: PointerEvent) {
    input.note_card_click(event)
    on.work()
  }

  <button ... on.click={hear_click(event)}>children()</button>
}

view Goals(heist: Heist, night: Night) {
  <ul class="goals">
    for goal in Goal.all {
      is_met = goal.is_met(heist)
      <li class.met={is_met}>
        <b role="img" aria-label={if is_met { "Earned" } else { "Missed" }}>
          if is_met { "★" } else { "☆" }
        </b>
        <span>{words.goal(goal, night)}</span>
      </li>
    }
  </ul>
}
