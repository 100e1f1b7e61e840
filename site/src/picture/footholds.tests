import test_tabs { BrowserTab }
import ../choice { Choice }
import ../night { Night }
import ../playing { Twins, stamp }
import ../tremor { Region }
import ./pixels { color_of }
import ./swatch

test "each foothold lies on its own region, and clearly further along than the one before" {
  route = each(Night.all).route()
  for step, foothold in route {
    x = spot_of(route, step).x
    (left, right) = span(foothold.region)
    expect left < x < right
    if step == 0 or route[step - 1].way != foothold.way { continue }

    // A patch is 26 units wide.
    stride = x - spot_of(route, step - 1).x
    expect (if foothold.way == :out { stride } else { -stride }) > 26.0
  }
}

test "each trip of the Hoard has its footholds just where its night has them" {
  route = Choice.hoard.route()
  expect List.filled_by(route.size, step => spot_of(route, step)) == Night.all.flat_map(
    night => List.filled_by(night.route().size, step => spot_of(night.route(), step))
  )
}

// Whether the foothold here is wider than a patch, and how many holes it has.
fn look_of(tab: BrowserTab, middle: Point) -> (Bool, Int) {
  patch_colors = Region.all.map(swatch.of_region)
  holes = [(-5.0, -2.5), (5.0, -2.5), (-5.0, 2.5), (5.0, 2.5)]
  (
    [-16.5, 16.5].any(x => patch_colors.has(color_of(tab, middle + Point { x }))),
    holes.count(((x, y)) => color_of(tab, middle + Point { x, y }) == swatch.ink),
  )
}

// These count from 1.
table buttons(night: Night) -> List<Int> {
  :purse => [4, 7, 22, 25]
  :harp  => [5, 8, 23, 26]
  else   => []
}

test "the buttons are drawn larger and with holes, and no other foothold is" with test_tabs {
  set_time_limit(120s)
  night = each(Night.all)
  Twins { tab, heist } = Twins(night)
  tab.resize(1280, 800, pixel_ratio: 2.0)
  for step in 0..heist.route.size {
    // The way back is faint until she has the loot. No time passes, so the cloth stays at rest.
    if step * 2 == heist.route.size { stamp(tab, steps: step) }

    expected = if buttons(night).has(step + 1) { (true, 4) } else { (false, 0) }
    expect (step + 1, look_of(tab, spot_of(heist.route, step).at_rest())) == (step + 1, expected)
  }
}
