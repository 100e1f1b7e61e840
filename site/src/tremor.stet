// The vibration that a footstep starts, and how vibrations add up. Times are in milliseconds, and
// everything is a whole number, so that what's proved here holds exactly in any browser.

// A wobble is the time of one whole swing, down and up. `lag` is how long a tremor takes to get to
// the giant's ear, and `reach` is the percentage of it that arrives.
pub table Region | title: Str   | wobble: Int | lag: Int | reach: Int {
  belly          | "Belly"      | 1500        | 300      | 70
  ribs           | "Ribs"       | 1080        | 200      | 85
  collarbone     | "Collarbone" | 720         | 100      | 100
}

// Every region rings at a rate of its own.
claim every a: Region {
  every b: Region { a == b or a.wobble != b.wobble }
}

// A tremor fades steadily, and is gone after this many wobbles.
pub const wobbles_to_fade = 8

const crest = 1000

// `at` is when the foot landed, and `force` is about the height of the first swing.
pub data Tremor { region: Region, at: Int, force: u16 }

// Bhaskara's formula for half a sine wave, which is within 0.2% of it.
fn arch(degrees: Int) -> Int {
  require 0 <= degrees < 180
  claim 0 <= result <= crest

  product = degrees * (180 - degrees)
  crest * 4 * product / (40500 - product)
}

// A sine wave that goes round once in each of the region's wobbles.
fn wave(region: Region, age: Int) -> Int {
  claim -crest <= result <= crest

  half = region.wobble / 2
  into_wobble = age.floor_mod(region.wobble)
  if into_wobble < half {
    arch(into_wobble * 180 / half)
  } else {
    -arch((into_wobble - half) * 180 / half)
  }
}

// How large the tremor's swings are at this time.
pub fn Tremor.strength(self, time: Int) -> Int {
  claim 0 <= result <= @force
  claim if time == @at { result == @force }

  age = time - @at
  life = @region.wobble * wobbles_to_fade
  if 0 <= age < life { Int(@force) * (life - age) / life } else { 0 }
}

// How far the tremor has pushed its own region down at this time. Up is negative.
pub fn Tremor.swing(self, time: Int) -> Int { @strength(time) * wave(@region, time - @at) / crest }

// The part of that swing that's arriving at the giant's ear.
pub fn Tremor.at_ear(self, time: Int) -> Int {
  claim -Int(@force) <= result <= @force

  @swing(time - @region.lag) * @region.reach / 100
}

// All the motion that's reaching the giant's head.
pub fn motion_at_ear(tremors: [Tremor], time: Int) -> Int {
  tremors.sum(tremor => tremor.at_ear(time))
}

// A new step adds its own tremor to the motion, and leaves the earlier ones as they were.
pub proof fn tremors_add(earlier: [Tremor], latest: Tremor, time: Int) {
  require earlier.size < Size.max_items()
  claim motion_at_ear(earlier + [latest], time)
    == motion_at_ear(earlier, time) + latest.at_ear(time)
}

// No step is free: about two thirds of its force, or more, gets to the ear in its first swing.
pub proof fn every_step_is_felt(tremor: Tremor, time: Int) {
  require time == tremor.at + tremor.region.lag + tremor.region.wobble / 4, time <= Int.max_value()
  claim tremor.at_ear(time) >= tremor.force * 2 / 3 - 2
}

// A tremor isn't felt before it has arrived, or after it has faded.
pub proof fn is_felt_only_while_it_lasts(tremor: Tremor, time: Int) {
  spec age = time - tremor.at - tremor.region.lag
  claim if age <= 0 or age >= tremor.region.wobble * wobbles_to_fade { tremor.at_ear(time) == 0 }
}

// Once it has reached the ear, a like step half a wobble later leaves only the sixteenth by which
// the first had faded, give or take some rounding.
pub proof fn half_a_wobble_cancels(first: Tremor, second: Tremor, time: Int) {
  require second.region == first.region, second.force == first.force
  require second.at == first.at + first.region.wobble / 2
  require time >= second.at + second.region.lag
  claim (first.at_ear(time) + second.at_ear(time)).abs() <= first.force / 16 + 4

  then = time - first.region.lag
  height = wave(first.region, then - second.at)
  prove wave(first.region, then - first.at) == -height
  prove 0 <= second.strength(then) - first.strength(then) <= first.force / 16 + 1
}

// A like step a full wobble later at least doubles what the first would have been alone.
pub proof fn a_full_wobble_doubles(first: Tremor, second: Tremor, time: Int) {
  require second.region == first.region, second.force == first.force
  require second.at == first.at + first.region.wobble
  require time >= second.at + second.region.lag
  claim (first.at_ear(time) + second.at_ear(time)).abs() >= 2 * first.at_ear(time).abs()

  then = time - first.region.lag
  height = wave(first.region, then - second.at)
  prove wave(first.region, then - first.at) == height
  prove first.strength(then) <= second.strength(then)
}

// A heavier step never shakes his head less than a lighter one would have.
pub proof fn heavier_shakes_more(light: Tremor, heavy: Tremor, time: Int) {
  require heavy.region == light.region, heavy.at == light.at, heavy.force >= light.force
  require time >= 0
  claim heavy.at_ear(time).abs() >= light.at_ear(time).abs()

  then = time - light.region.lag
  prove light.strength(then) <= heavy.strength(then)
}
