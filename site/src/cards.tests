import test_tabs { css, wait }
import ./playing { night_stars, open_game, outcome, press_steadily }

with test_tabs

test "a one-star escape shows one solid star and two outlines, and an unplayed night three outlines" {
  set_time_limit(120s)
  tab = open_game(frame_rate: 1)
  press_steadily(tab, 20, 1830ms)
  wait(3830ms)
  expect outcome(tab)[1] == "There and back in 34.77 s, and his stirring peaked at 87%."
  expect tab.texts(css(".goals b")) == ["★", "☆", "☆"]
  expect night_stars(tab) == ["★☆☆", "☆☆☆", "☆☆☆", "☆☆☆", "☆☆☆"]
}
