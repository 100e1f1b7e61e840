// What the page says to the player.
import ./heist { Heist }
import ./night { Foothold }
import ./rehearsal { pause_before }
import ./sleep { percent_awake }

pub fn seconds(milliseconds: Int) -> Text { "{(F64(milliseconds) / 1000.0).to_fixed(2)} s" }

// The line under the picture. It stays the same through a figure, so that there's time to read it.
pub fn advice(heist: Heist) -> Text {
  match heist.stage {
    :waiting | :sneaking => advice_on_foot(heist, heist.route[heist.steps_taken()])
    :climbing => "Up the rope! Hold your breath…"
    :escaped => "She's away, and he's still snoring."
    :woken => "Fee, fi, fo, fum!"
    :benighted => "It's too dark to find another foothold."
  }
}

fn advice_on_foot(heist: Heist, next: Foothold) -> Text {
  if next.place == 0 and percent_awake(heist.stir) > 50 {
    return "He's stirring! If the needle stays in the green, he'll settle while you wait."
  }

  is_turning_back = (heist.steps_taken() - next.place) * 2 == heist.route.size
  loot = if is_turning_back {
    "Got it! Steps are now {heist.night.load - 100}% heavier. "
  } else {
    ""
  }

  gap = seconds(pause_before(Foothold { ..next, place: 1 }))
  steps = match next.figure {
    :pair => "two steps, {gap} apart."
    :trio => "three steps, {gap} apart."
    :button => "three steps, {gap} apart. The button rings twice as hard."
  }

  "{loot}{next.region.title}: {steps}"
}
