import test_tabs { BrowserTab, css, open_tab, wait }

with test_tabs

fn progress(tab: BrowserTab) -> Text { tab.texts(css("#progress")).join("") }

test "each kind of press takes exactly one step" {
  tab = open_tab("/")
  expect progress(tab) == "0 of 20"
  tab.press("space")
  expect progress(tab) == "1 of 20"
  tab.click("Step")
  expect progress(tab) == "2 of 20"
  tab.press_in("Step", "space")
  expect progress(tab) == "3 of 20"
  tab.press_in("Step", "enter")
  expect progress(tab) == "4 of 20"
  tab.click(css("#scene"))
  expect progress(tab) == "5 of 20"
  tab.tap(css("#scene"))
  tab.tap("Step")
  expect progress(tab) == "7 of 20"
}

test "a key that's held down takes only one step" {
  key = each("space", "enter")
  tab = open_tab("/")
  tab.focus("Step")
  tab.key_down(key)
  for _ in 0..5 { tab.key_repeat(key) }
  tab.key_up(key)
  wait(1s)
  expect progress(tab) == "1 of 20"
}

test "other keys and buttons take no step" {
  tab = open_tab("/")
  tab.press("a")
  tab.press("ctrl+space")
  tab.right_click(css("#scene"))
  expect progress(tab) == "0 of 20"
}
