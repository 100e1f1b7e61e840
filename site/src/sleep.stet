// How the giant's sleep answers to the motion at his head. Nothing else is passed in, so nothing
// else can disturb him.

// He doesn't notice motion up to this size. The meter shows anything beyond it in red.
pub const calm_limit = 500

// He wakes when he has stirred this much.
pub const waking_point = 150_000

// How much he settles in each tick of calm.
const settling = 120

pub type Stir = Int where 0 <= it <= waking_point

// How stirred he is after one tick of this motion.
pub fn stir_after(stir: Stir, motion: Int) -> Stir {
  claim if motion.abs() <= calm_limit { result < stir or result == 0 }
  claim if motion.abs() > calm_limit { result > stir or result == waking_point }

  // He can't sleep through just anything: 300 ticks of twice the calm limit would wake him.
  claim if motion.abs() >= 2 * calm_limit {
    (result - stir) * 300 >= waking_point or result == waking_point
  }

  excess = motion.abs() - calm_limit
  if excess > 0 { min(stir + excess, waking_point) } else { max(stir - settling, 0) }
}

// More motion never disturbs him less, whichever way it's going.
pub proof fn more_motion_stirs_more(stir: Stir, gentle: i32, rough: i32) {
  require Int(gentle).abs() <= Int(rough).abs()
  claim stir_after(stir, gentle) <= stir_after(stir, rough)
}

// This rounds down, so it's 100 only when he's awake.
pub fn percent_awake(stir: Stir) -> Int {
  claim result * waking_point <= stir * 100 < (result + 1) * waking_point
  claim (result == 100) == (stir == waking_point)

  stir * 100 / waking_point
}

expect stir_after(1000, 500) == 880
expect stir_after(1000, -550) == 1050
