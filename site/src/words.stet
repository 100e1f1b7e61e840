// What the page says to the player.
import ./choice { Choice }
import ./heist { Heist }
import ./night { Foothold, Night }
import ./rehearsal { pause_before }
import ./sack
import ./sleep { percent_awake }
import ./stars { Goal, soft_limit }
import ./treasury { Receipt, Treasury }

pub fn seconds(milliseconds: Int) -> Text { "{(F64(milliseconds) / 1000.0).to_fixed(2)} s" }

// The line under the picture. It stays the same through a figure, so that there's time to read it.
pub fn advice(heist: Heist) -> Text {
  match heist.stage {
    :waiting | :sneaking => advice_on_foot(heist, heist.route[heist.steps_taken()])
    :at_rope => advice_at_rope(heist, heist.route[heist.steps_taken()])
    :climbing => "Up the rope! Hold your breath…"
    :escaped => "She's away, and he's still snoring."
    :woken => "Fee, fi, fo, fum!"
    :benighted => "It's too dark to find another foothold."
  }
}

fn advice_on_foot(heist: Heist, next: Foothold) -> Text {
  if next.place == 0 and percent_awake(heist.stir) > 50 {
    return "He's stirring! If the needle stays in the green, he'll settle while you wait."
  }

  is_turning_back = heist.steps_taken() - next.place == heist.trip().treasure_step()
  loot = if is_turning_back {
    "Got it! Steps are now {heist.choice.load_on(next) - 100}% heavier. "
  } else {
    ""
  }

  "{loot}{timing(next)}"
}

fn advice_at_rope(heist: Heist, next: Foothold) -> Text {
  "She has {heist.gold_in_sack()} gold. Climb, or go for {sack.worth(next.night)} more. {timing(next)}"
}

fn timing(next: Foothold) -> Text {
  gap = seconds(pause_before(Foothold { ..next, place: 1 }))
  steps = match next.figure {
    :pair => "two steps, {gap} apart."
    :trio => "three steps, {gap} apart."
    :button => "three steps, {gap} apart. The button rings twice as hard."
  }

  "{next.region.title}: {steps}"
}

pub table briefing(night: Night) -> Str {
  :spoon => "Fetch the spoon and get back before the candle dies. Each step sets him wobbling. Step again as the dial's bead crosses the green, and the two cancel out."
  :egg   => "Some footholds come in threes tonight. Space those steps a third of a wobble apart, and all three cancel."
  :purse => "Mind his buttons, which ring twice as hard. It takes a step before and a step after, each half a wobble away, to hush one."
  :harp  => "There are only threes and buttons, and the harp is heavy. Rest whenever he's still, so that he can settle."
  :moon  => "There's no dial tonight. Go by the ripples and the sound. Half a wobble is up when the cloth has sunk under her feet and risen back to level."
}

pub const hoard_briefing = "Up to five trips, with an ever heavier sack. At the rope, step to go back for more and risk it all, or Climb (C) to keep your gold."

fn treasures(count: Int) -> Text { count.with_noun("treasure", "treasures") }

pub fn winnings(so_far: Treasury) -> Text {
  total = "Total: {so_far.total} gold."
  best = so_far.best else return "No best haul yet. {total}"
  "Best: {treasures(best.treasures)} in {seconds(best.time)}. {total}"
}

pub fn receipt(given: Receipt) -> Text {
  "{if given.is_new_best { "A new best! " } else { "" }}Your total is now {given.total} gold."
}

pub table not_kept(choice: Choice) -> Str {
  :night(_) => "Show me helped, so these stars aren't kept."
  :hoard    => "Show me helped, so this gold isn't kept."
}

pub fn headline(heist: Heist) -> Text {
  match heist.stage {
    :woken => "He's awake!"
    :benighted => "The candle went out"
    else => match heist.choice {
      :night(night) => "{night.title} is yours"
      :hoard => "Away with {treasures(heist.treasures_in_sack())}"
    }
  }
}

pub fn summary(heist: Heist) -> Text {
  (progress, feat) = match heist.choice {
    :night(_) => ("You took {heist.steps_taken()} of {heist.route.size} steps.", "There and back")
    :hoard => ("She dropped {heist.gold_in_sack()} gold.", "{heist.gold_in_sack()} gold")
  }

  match heist.stage {
    :woken => "{progress} Half a wobble between steps cancels, but a whole one doubles."
    :benighted => "{progress} Don't wait for a wobble to fade when you can cancel it."
    else => "{feat} in {seconds(heist.last_step_time())}, and his stirring peaked at {percent_awake(heist.worst_stir)}%."
  }
}

pub fn goal(wanted: Goal, night: Night) -> Text {
  match wanted {
    :escape => "Get away"
    :softly => "Keep him to {soft_limit}%"
    :swiftly => "Within {night.par / 1000} s"
  }
}
