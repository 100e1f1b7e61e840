// The panel under the picture.
import ./canvases { Meter, Trace }
import ./game
import ./heist { candle_time }
import ./picture/trace { shows_whole_trip }
import ./sack
import ./sleep { percent_awake }

pub view Instruments() {
  <figure class="instrument trace">
    if not shows_whole_trip(game.heist) {
      <Caption full="The latest tremors, and their sum in bold" short="The latest tremors"/>
    } else {
      stretch = if game.heist.choice == :hoard { "trip" } else { "night" }
      <Caption full="Every tremor of the {stretch}, and their sum in bold" short="Every tremor"/>
    }
    <Trace/>
  </figure>
  <figure class="instrument meter">
    <Caption full="Motion at his head" short="Head motion"/>
    <Meter/>
  </figure>
  <Gauges/>
}

// The style sheet shows whichever wording the panel has room for.
view Caption(full: Str, short: Str) {
  <figcaption><span class="full">{full}</span><span class="short">{short}</span></figcaption>
}

view Gauges() {
  live stirred = percent_awake(game.heist.stir)
  live seconds_left = game.heist.candle_left().ceil_div(1000)

  <div class="instrument gauges" class.crowded={game.heist.choice == :hoard}>
    <Gauge label="Stirring" reading="{@stirred}%" percent={@stirred} is_urgent={@stirred > 50}/>
    <Gauge
      label="Candle"
      reading="{@seconds_left} s"
      percent={@seconds_left * 100_000 / candle_time}
      is_urgent={@seconds_left <= 10}
    />
    if game.heist.choice == :hoard {
      gold = game.heist.gold_in_sack()
      <Gauge label="Gold" reading="{gold}" percent={gold * 100 / sack.gold(5)} is_urgent={false}/>
    }
  </div>
}

view Gauge(label: Str, reading: Str, percent: Int, is_urgent: Bool) {
  <div class="gauge" class.urgent={is_urgent}>
    <p><span>"{label} "</span><strong>{reading}</strong></p>
    <div class="track"><div style.width="{percent}%"></div></div>
  </div>
}
