// One attempt at one night, or at the Hoard. It changes in just three ways: the thief steps, she
// chooses to climb, or time passes.
import ./choice { Choice, fills_sack }
import ./night { Foothold, Trip, Way, takes_nights_in_order }
import ./sack { Treasures }
import ./sleep { Stir, calm_limit, stir_after, waking_point }
import ./tremor { Region, Tremor, motion_at_ear }

// Time passes in ticks of this many milliseconds, whatever the screen's frame rate is.
pub const tick_time = 10

// Half a wobble and a third of one are whole ticks, so a step can land exactly on its beat.
claim every region: Region {
  region.wobble % (2 * tick_time) == 0 and region.wobble % (3 * tick_time) == 0
}

// The candle is lit at the first step, and she can't find her footing once it has burned out.
// Without it, she could just wait for every tremor to fade.
pub const candle_time = 45_000

// In the Hoard each treasure adds this much to the candle, as far as there's room.
const refill_time = 20_000

// To get away the thief has to climb the rope, and until she's up he can still wake.
pub const climb_time = 2000

// She's `at_rope` between two trips of the Hoard, free to go back for more or to get out.
pub type Stage = waiting | sneaking | at_rope | climbing | escaped | woken | benighted

pub fn Stage.takes_steps(self) -> Bool { self is :waiting | :sneaking | :at_rope }

pub fn Stage.is_over(self) -> Bool { self is :escaped | :woken | :benighted }

// There's a tremor for each step so far, which also says how far along the route the thief is.
// `time` counts from her first step, and stops when the heist is over.
pub type Heist {
  pub readonly choice: Choice,
  pub readonly route: List<Foothold>,
  pub readonly stage: Stage = :waiting,
  pub readonly time: Int = 0,
  pub readonly tremors: List<Tremor> = [],
  pub readonly stir: Stir = 0,
  pub readonly worst_stir: Stir = 0,
  pub readonly candle_end: Int = candle_time,
  pub readonly climb_start: Int? = none,
}
  claim @tremors.size <= @route.size
  claim takes_nights_in_order(@route)
  // She's never stuck without a foothold to step to.
  claim if @stage.takes_steps() { @tremors.size < @route.size }
  // Nobody gets away without treading on every foothold, or in the Hoard from the middle of a trip.
  claim if @stage is :at_rope | :climbing | :escaped {
    @tremors.size == @route.size
      or (@choice == :hoard
        and @route[@tremors.size - 1].way == :back
        and @route[@tremors.size].way == :out)
  }
  // Each tremor rings at the rate of the foothold that made it, and as hard as that step was.
  claim every step in 0..@tremors.size {
    @tremors[step].region == @route[step].region
      and @tremors[step].force == @choice.force_on(@route[step])
  }
  claim (@stage == :woken) == (@stir == waking_point)
  claim @stir <= @worst_stir
  // The clock starts with her first step, so that's what par counts from.
  claim (@stage == :waiting) == @tremors.is_empty()
  claim if @stage == :waiting { @time == 0 and @worst_stir == 0 } else { @tremors[0].at == 0 }
  // Nobody is still on foot once the candle is out, or on the rope once the climb is done.
  claim if @stage.takes_steps() { @time < @candle_end and @climb_start is none }
  claim if @stage == :climbing {
    @climb_start is some(start) and start <= @time < start + climb_time and start <= @candle_end
  }
  // On the five nights, the candle is never refilled and the climb starts with her last step.
  claim if @choice != :hoard { @candle_end == candle_time }
  claim if @choice != :hoard and @stage == :climbing { @climb_start == some(@last_step_time()) }
  // The candle never holds more than it began with.
  claim candle_time <= @candle_end <= @time + candle_time
  claim if @choice == :hoard {
    fills_sack(@route) and @candle_end <= candle_time + refill_time * @treasures_in_sack()
  }
  claim @time % tick_time == 0 and @candle_end % tick_time == 0
  // So every time is within about 47 seconds, or 147 in the Hoard, far from where a tremor's
  // arithmetic could overflow.
  claim 0 <= @time <= @candle_end + climb_time + tick_time
  claim every tremor in @tremors { 0 <= tremor.at <= @time and tremor.at < @candle_end }

pub fn Heist.new(choice: Choice) -> Heist {
  claim result.choice == choice and result.route == choice.route() and result.stage == :waiting
  claim if choice == :hoard { result.treasures_in_sack() == 0 }

  Heist { choice, route: choice.route() }
}

pub fn Heist.steps_taken(self) -> Int { @tremors.size }

pub fn Heist.next_foothold(self) -> Foothold? { @route.get(@steps_taken()) }

// The trip that she's on, which lasts until the first step of the next.
pub fn Heist.trip(self) -> Trip { Trip(@route, max(@steps_taken() - 1, 0)) }

pub fn Heist.steps_this_trip(self) -> Int { @steps_taken() - @trip().start }

// Whether she has this trip's treasure.
pub fn Heist.has_loot(self) -> Bool { @steps_taken() >= @trip().treasure_step() }

// Only the Hoard has a sack, so on the five nights these two are always 0.
pub fn Heist.treasures_in_sack(self) -> Treasures {
  claim if @choice != :hoard { result == 0 }

  if @choice != :hoard { return 0 }
  sack.treasures_at(@route[min(@steps_taken(), @route.size - 1)])
}

pub fn Heist.gold_in_sack(self) -> Int { sack.gold(@treasures_in_sack()) }

pub fn Heist.candle_left(self) -> Int { max(@candle_end - @time, 0) }

pub fn Heist.last_step_time(self) -> Int { @tremors.last()?.at else 0 }

// What the meter reads, which is the sum of every tremor as it reaches his head. The tremors ring
// on after the heist's own time has stopped, so it can also be read a while after the end.
pub fn Heist.meter(self, since_end: Int = 0) -> Int {
  spec now = @time + since_end
  claim result == @tremors.sum(tremor => tremor.at_ear(now))

  motion_at_ear(@tremors, @time + since_end)
}

// Whether, in the Hoard, her last step ended one way and her next begins the other.
spec fn turns(heist: Heist, from: Way, to: Way) -> Bool {
  steps = heist.tremors.size
  heist.choice == :hoard
    and 0 < steps < heist.route.size
    and heist.route[steps - 1].way == from
    and heist.route[steps].way == to
}

// Answers one press, however soon it comes after the last.
pub fn Heist.step(edit self) {
  claim if old @stage is :waiting | :sneaking | :at_rope {
    @tremors.size == old @tremors.size + 1
      and @tremors[..@tremors.size - 1] == old @tremors
      and @tremors[@tremors.size - 1].at == @time
      and (@stage == :climbing) == (@tremors.size == @route.size)
      and (@stage == :at_rope) == turns(self, :back, :out)
      and @stage is :sneaking | :at_rope | :climbing
      and @climb_start == (if @stage == :climbing { some(@time) } else { none })
      and @candle_end - @time
        == (if turns(self, :out, :back) {
          min(old @candle_end - @time + 20_000, 45_000)
        } else {
          old @candle_end - @time
        })
  } else {
    identical(self, old self)
  }

  // The sack gains a treasure with the step that takes one, and changes with no other.
  claim if @choice == :hoard and old @stage.takes_steps() {
    @treasures_in_sack() == old @treasures_in_sack() + if turns(self, :out, :back) { 1 } else { 0 }
  }

  // This covers the step alone, and not the clock and the sound that a press also runs.
  claim never panics

  // The step itself doesn't disturb him. Only its tremor can, once that has reached him.
  claim identical(self, Heist {
    ..old self,
    tremors: @tremors,
    stage: @stage,
    candle_end: @candle_end,
    climb_start: @climb_start,
  })

  if not @stage.takes_steps() { return }
  foothold = @route[@tremors.size]
  @tremors.push(Tremor { region: foothold.region, at: @time, force: @choice.force_on(foothold) })
  @stage = :sneaking
  if @tremors.size == @route.size {
    @stage = :climbing
    @climb_start = @time
  } else if @choice == :hoard and @route[@tremors.size].way != foothold.way {
    match foothold.way {
      :out => @candle_end = min(@candle_end + refill_time, @time + candle_time)
      :back => @stage = :at_rope
    }
  }
}

pub fn Heist.climb(edit self) {
  claim if old @stage == :at_rope {
    identical(self, Heist { ..old self, stage: :climbing, climb_start: some(@time) })
  } else {
    identical(self, old self)
  }

  if @stage != :at_rope { return }
  @stage = :climbing
  @climb_start = @time
}

pub fn Heist.tick(edit self) {
  spec is_running = old @stage is :sneaking | :at_rope | :climbing
  claim if is_running {
    @time == old @time + tick_time and @stir == stir_after(old @stir, @meter())
  } else {
    identical(self, old self)
  }

  // Time never moves the thief, or takes a tremor away.
  claim @tremors == old @tremors and @route == old @route and @choice == old @choice
  claim @candle_end == old @candle_end

  // The star for softness goes by the most that he has really stirred, no more and no less.
  claim @worst_stir == max(old @worst_stir, @stir)

  // He's never stirred, let alone woken, while the meter shows calm.
  claim if @meter().abs() <= calm_limit { @stir <= old @stir }

  // She gets away when she has climbed for long enough with him asleep, and at no other time.
  claim if is_running {
    (@stage == :escaped)
      == (old @stage == :climbing
        and @stir < waking_point
        and old @climb_start is some(start)
        and @time >= start + 2000)
  }

  // The candle can't cost her the night early, or once she has reached the rope.
  claim if is_running and @stage == :benighted { old @stage == :sneaking and @time >= @candle_end }

  // Time starts a climb only by putting the candle out while she waits, and never undoes one.
  claim if old @stage == :at_rope and @stage != :woken {
    if @time < @candle_end {
      @stage == :at_rope
    } else {
      @stage == :climbing and @climb_start == some(@time)
    }
  }

  claim if old @stage == :sneaking { @stage is :sneaking | :woken | :benighted }
  claim if old @stage == :climbing {
    @stage is :climbing | :woken | :escaped and @climb_start == old @climb_start
  }

  if @stage is not :sneaking | :at_rope | :climbing { return }
  @time += tick_time
  @stir = stir_after(@stir, motion_at_ear(@tremors, @time))
  @worst_stir = max(@worst_stir, @stir)
  if @stir == waking_point {
    @stage = :woken
  } else if @climb_start is some(start) and @time >= start + climb_time {
    @stage = :escaped
  } else if @stage == :sneaking and @time >= @candle_end {
    @stage = :benighted
  } else if @stage == :at_rope and @time >= @candle_end {
    @stage = :climbing
    @climb_start = @time
  }
}
