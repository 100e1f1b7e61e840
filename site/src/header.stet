// The bar along the top.
import icons { Icon }
import ./game
import ./night { Night }

pub view Header() {
  <header>
    <h1>"Across the Sleeping Giant"</h1>
    <nav aria-label="Nights">
      for night in Night.all { <NightButton night={night}/> }
    </nav>
    <div class="tools">
      <button
        class="ghost icon"
        aria-label="Start over"
        title="Start over (R)"
        on.click={game.begin(game.heist.night)}
      >
        <Icon name={icons.rotate_ccw}/>
      </button>
    </div>
  </header>
}

view NightButton(night: Night) {
  live stars = game.record.stars(night)

  <button
    class="plain night"
    aria-label="Night {night.number()}"
    title="{night.title}, {@stars} of 3 stars"
    aria-pressed={night == game.heist.night}
    on.click={game.begin(night)}
  >
    "{night.number()}"
    <small>{"★".repeat(@stars)}<span class="unearned">{"★".repeat(3 - @stars)}</span></small>
  </button>
}
