import test_tabs
import ./playing { open_game }

with test_tabs

test "nothing that's done at random breaks the page" {
  set_time_limit(300s)
  expect open_game().run_random_steps(40) succeeds
}
