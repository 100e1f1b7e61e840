#!/usr/bin/env -S python3 -B
"""In every theme, the screen's pixels give the stars, gauges and buttons with no help from color."""
import json

from chromium import expect, open_game

# What WCAG asks of anything that isn't words.
PLAIN = 3

THEMES = [(forced, scheme) for forced in ["active", "none"] for scheme in ["light", "dark"]]

# The box of each character in an element.
CHARACTERS = """{
  const boxes = [], texts = document.createTreeWalker(it, NodeFilter.SHOW_TEXT), range = new Range()
  while (texts.nextNode()) for (let at = 0; at < texts.currentNode.length; at++) {
    range.setStart(texts.currentNode, at)
    range.setEnd(texts.currentNode, at + 1)
    boxes.push(range.getBoundingClientRect().toJSON())
  }
  return boxes
}"""


def contrast(one, other):
    return (max(one, other) + 0.05) / (min(one, other) + 0.05)


def look_in(tab, forced_colors, scheme):
    tab.send("Emulation.setEmulatedMedia", features=[
        {"name": "forced-colors", "value": forced_colors},
        {"name": "prefers-color-scheme", "value": scheme}])
    tab.run("document.getAnimations().forEach(animation => animation.finish())")
    tab.photograph()


def check_buttons(tab, case):
    selector = "button:not(.spent)"
    for name, box in zip(tab.each(selector, "it.ariaLabel ?? it.textContent"), tab.boxes(selector)):
        # The edge is left out, since a border doesn't say which button this is.
        face = [pixel for row in tab.lightness(box)[6:-6] for pixel in row[6:-6]]
        expect(contrast(min(face), max(face)) >= PLAIN, True, (case, name))


def check_bars(tab, percents, case):
    """Each bar has to stand out from its panel for as much of its track as its reading says."""
    for percent, box in zip(percents, tab.boxes(".track"), strict=True):
        rows = tab.lightness({**box, "x": box["x"] - 4, "width": box["width"] + 4})
        row = rows[len(rows) // 2]
        shown = 100 * sum(contrast(pixel, row[0]) >= PLAIN for pixel in row) / box["width"]
        expect(abs(shown - percent) <= 3, True, (case, f"a bar of {percent}% shows {shown:.0f}%"))


def is_solid(tab, star, case):
    """Whether a star has ink at its middle. Solid or not, it has to be plain to see."""
    rows = tab.lightness(star, scale=60 / star["width"])
    ground = rows[len(rows) // 4][3]
    ink = [(x, y) for y, row in enumerate(rows) for x, pixel in enumerate(row)
           if contrast(pixel, ground) >= PLAIN and len(rows) / 8 < y < len(rows) * 7 / 8]
    expect(len(ink) > 100, True, (case, "a star is too faint"))
    x, y = (round(sum(axis) / len(ink)) for axis in zip(*ink))
    return contrast(rows[y][x], ground) >= PLAIN


def check_stars(tab, selector, earned, case):
    seen = [[is_solid(tab, star, case) for star in stars] for stars in tab.each(selector, CHARACTERS)]
    expect(seen, earned, (case, selector))


def check_canvases(tab, case):
    """The meter and the trace are painted in pale colors, so they need their dark ground."""
    for box in tab.boxes(".instrument canvas"):
        corner = tab.lightness({**box, "width": 4, "height": 4})[2][2]
        expect(contrast(corner, 1) >= 7, True, (case, "a canvas has a pale ground"))


def check_page(tab, stars, percents):
    for theme in THEMES:
        look_in(tab, *theme)
        nights = [[star < count for star in range(3)] for count in stars]
        check_stars(tab, ".night:not(.hoard) small", nights, theme)
        check_bars(tab, percents, theme)
        check_buttons(tab, theme)
        check_canvases(tab, theme)


with open_game() as tab:
    for _ in range(20):
        tab.press()
        tab.wait(1830)
    tab.wait(2000)
    tab.resize(1200, 760, pixel_ratio=2)
    tab.wait(0)
    expect(tab.texts(".gauge strong"), ["78%", "9 s"])
    check_page(tab, [1, 0, 0, 0, 0], [78, 20])
    for theme in THEMES:
        look_in(tab, *theme)
        check_stars(tab, ".goals b", [[True], [False], [False]], theme)

    # Every number of stars, with the sound off, and the Hoard's thinner bars.
    saved = json.dumps({"best": {"spoon": 3, "egg": 2, "harp": 1}})
    tab.run(f"localStorage.stars = {json.dumps(saved)}")
    tab.visit(tab.run("location.href"))
    tab.click("[aria-label=Sound]")
    tab.click(".hoard")
    tab.play_first_trip()
    tab.wait(4000)
    expect(tab.texts(".gauge strong"), ["0%", "32 s", "10"])
    check_page(tab, [3, 2, 0, 1, 0], [0, 71, 6])
