// A quick way for a page test to get to each thing that the page can show.
import test_tabs { BrowserTab, css, wait }
import ./playing { press_steadily, stamp }

// `just_woken` is a moment before the card of a loss, and at `show_climbing` a press would bring
// the briefing back. `sign` is a selector that matches there.
pub table Screen | sign: Str {
  briefing       | ".briefing"
  on_foot        | ".stage:not(:has(.overlay-card))"
  rope           | "#climb"
  just_woken     | ".game:not(:has(.overlay-card)) #step.spent"
  loss           | ".outcome:not(:has(.goals))"
  win            | ".outcome .goals"
  show_climbing  | ".game:not(:has(.overlay-card)) [aria-label='My turn']"
  end_of_show    | ".game:has(.outcome) [aria-label='My turn']"
  help           | ".help"
}

// Begins afresh, on the first night or in the Hoard. It uses only keys, and waits first, so that no
// click that comes after it can count as the second half of a double click.
pub fn Screen.reach(self, tab: BrowserTab, in_hoard: Bool = false) {
  wait(1s)
  tab.press_in(if in_hoard or self == :rope { "The Hoard" } else { "Night 1" }, "enter")
  match self {
    :briefing => {}
    :on_foot => tab.press("space")

    // This takes no time, so nothing has reached his head yet.
    :rope => stamp(tab, steps: 20)
    :just_woken | :loss => {
      stamp(tab)
      wait(if self == :loss { 3s } else { 1800ms })
    }
    :win => {
      press_steadily(tab, 20, 500ms)
      wait(3500ms)
    }
    :show_climbing | :end_of_show => {
      tab.press_in("Show me", "enter")
      wait(if self == :end_of_show { 23s } else { 19s })
    }
    :help => tab.press_in("How to play", "enter")
  }

  expect (self, tab.count(css(@sign))) == (self, 1)
}
