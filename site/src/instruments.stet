// The panel under the picture.
import ./canvases { Meter, Trace }
import ./game
import ./heist { candle_time }
import ./picture/trace { shows_whole_trip }
import ./sack
import ./sleep { percent_awake }

pub view Instruments() {
  <figure class="instrument trace">
    <figcaption>
      if not shows_whole_trip(game.heist) {
        "The latest tremors"
      } else if game.heist.choice == :hoard {
        "Every tremor of the trip"
      } else {
        "Every tremor of the night"
      }
      ", and their sum in bold"
    </figcaption>
    <Trace/>
  </figure>
  <figure class="instrument meter">
    <figcaption>"Motion at his head"</figcaption>
    <Meter/>
  </figure>
  <Gauges/>
}

view Gauges() {
  live stirred = percent_awake(game.heist.stir)
  live seconds_left = game.heist.candle_left().ceil_div(1000)

  <div class="instrument gauges" class.crowded={game.heist.choice == :hoard}>
    <Gauge label="Stirring" reading="{@stirred}%" percent={@stirred} is_urgent={@stirred > 50}/>
    <Gauge
      label="Candle"
      reading="{@seconds_left} s"
      percent={@seconds_left * 100_000 / candle_time}
      is_urgent={@seconds_left <= 10}
    />
    if game.heist.choice == :hoard {
      gold = game.heist.gold()
      <Gauge label="Gold" reading="{gold}" percent={gold * 100 / sack.gold(5)} is_urgent={false}/>
    }
  </div>
}

view Gauge(label: Str, reading: Str, percent: Int, is_urgent: Bool) {
  <div class="gauge" class.urgent={is_urgent}>
    <p><span>"{label} "</span><strong>{reading}</strong></p>
    <div class="track"><div style.width="{percent}%"></div></div>
  </div>
}
