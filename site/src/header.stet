// The bar along the top.
import icons { Icon }
import ./game
import ./help { Help }
import ./input
import ./night { Night }
import ./saves
import ./sound

pub view Header() {
  <header>
    <h1>"Across the Sleeping Giant"</h1>
    <nav aria-label="Nights">
      for night in Night.all { <NightButton night={night}/> }
      <HoardButton/>
    </nav>
    <div class="tools">
      <button
        class="ghost icon"
        aria-label="Start over"
        title="Start over (R)"
        on.click={input.run(:start_over)}
      >
        <Icon name={icons.rotate_ccw}/>
      </button>
      <button
        class="ghost icon"
        aria-label="Sound"
        title="Sound"
        aria-pressed={not sound.is_muted}
        on.click={input.run(:toggle_sound)}
      >
        <Icon name={if sound.is_muted { icons.volume_x } else { icons.volume_2 }}/>
      </button>
      <HelpButton/>
    </div>
  </header>
}

view HelpButton() {
  <button
    class="ghost icon"
    aria-label="How to play"
    title="How to play"
    on.click={input.open_help()}
  >
    <Icon name={icons.circle_question_mark}/>
  </button>
  if input.is_help_open { <Help/> }
}

view NightButton(night: Night) {
  live stars = saves.record.stars(night)

  <button
    class="plain night"
    aria-label="Night {night.number()}"
    title="{night.title}, {@stars} of 3 stars"
    aria-pressed={game.heist.choice == :night(night)}
    on.click={input.run(:choose(:night(night)))}
  >
    "{night.number()}"
    <small>{"★".repeat(@stars)}<span class="unearned">{"☆".repeat(3 - @stars)}</span></small>
  </button>
}

view HoardButton() {
  live treasures = saves.winnings.best?.treasures else 0

  <button
    class="plain night hoard"
    aria-label="The Hoard"
    title="The Hoard, {@treasures} of 5 treasures"
    aria-pressed={game.heist.choice == :hoard}
    on.click={input.run(:choose(:hoard))}
  >
    "Hoard"
    <small>"{@treasures} of 5"</small>
  </button>
}
