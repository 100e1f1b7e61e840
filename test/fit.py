#!/usr/bin/env -S python3 -B
"""Buttons, captions and gauges have their words whole, and the trace is as wide as the meter."""
from chromium import expect, open_game

# The layout changes only at even rems, so these widths lie on both sides of every such change.
WIDTHS = [rems * 16 + extra for rems in range(30, 56, 2) for extra in [0, 1]] + [932, 1280, 2560]
SMALLER = [(320, 460), (320, 620), (390, 800), (568, 320), (640, 280)]
WINDOWS = SMALLER + [(width, height) for width in WIDTHS for height in [320, 400, 512, 513, 900]]

FAULTS = """{
  const faults = [], range = new Range(), box = it => it.getBoundingClientRect()
  for (const holder of document.querySelectorAll("button, .instrument figcaption, .gauge p")) {
    const outer = box(holder), texts = document.createTreeWalker(holder, NodeFilter.SHOW_TEXT)
    const room = holder.matches("#step") ? 4 : -0.01, panel = box(holder.closest("button, .instrument"))
    while (texts.nextNode()) {
      range.selectNode(texts.currentNode)
      const words = box(range), lines = new Set([...range.getClientRects()].map(line => line.top))
      const fits = words.left - outer.left >= room && outer.right - words.right >= room
        && words.top >= panel.top - 1 && words.bottom <= panel.bottom + 1 && lines.size == 1
      if (words.width > 0 && !fits) faults.push(`${texts.currentNode.data} doesn't fit`)
      const shows = words.left >= 0 && words.top >= 0 && words.right <= innerWidth && words.bottom <= innerHeight
      if (!shows) faults.push(`${texts.currentNode.data} is out of view`)
    }
  }
  const [trace, meter] = [".trace", ".meter"].map(panel => box(document.querySelector(panel)).width)
  if (trace < meter) faults.push("the trace is narrower than the meter")
  faults
}"""


def check_every_window(tab, words):
    """`words` are on the page at this moment, which shows that it's the moment that was meant."""
    expect([word for word in words if word not in tab.texts("main")[0]], [], "missing words")
    for window in WINDOWS:
        tab.resize(*window)
        expect(tab.run(FAULTS), [], (window, words))
    tab.resize(1200, 760)


for has_touch_screen in [False, True]:
    with open_game(has_touch_screen) as tab:
        check_every_window(tab, ["Show me", "Step"])
        tab.click(".briefing button")
        tab.wait(4000)
        check_every_window(tab, ["Take over", "The latest"])
        tab.wait(19000)
        check_every_window(tab, ["My turn", "Let me try", "of the night"])
        tab.press()
        tab.play_first_trip()
        tab.wait(4000)
        check_every_window(tab, ["Next night", "Try again"])

        tab.click(".hoard")
        tab.play_first_trip()
        check_every_window(tab, ["Climb", "Gold", "of the trip"])
        tab.click("[aria-label='Night 4']")
        for _ in range(8):
            tab.press()
        tab.wait(4000)
        tab.click("[aria-label='How to play']")
        check_every_window(tab, ["100%", "Try again", "Got it"])
