// The bar along the top.
import icons { Icon }
import ./game
import ./night { Night }

pub view Header() {
  <header>
    <h1>"Across the Sleeping Giant"</h1>
    <nav aria-label="Nights">
      for night in Night.all { <NightButton night={night}/> }
    </nav>
    <div class="tools">
      <button
        class="ghost icon"
        aria-label="Start over"
        title="Start over (R)"
        on.click={game.begin(game.heist.night)}
      >
        <Icon name={icons.rotate_ccw}/>
      </button>
    </div>
  </header>
}

view NightButton(night: Night) {
  <button
    class="plain night"
    aria-label="Night {night.number()}"
    title={night.title}
    aria-pressed={night == game.heist.night}
    on.click={game.begin(night)}
  >
    "{night.number()}"
  </button>
}
