#!/usr/bin/env -S python3 -B
"""The gauges and the Sound button can be read in forced colors, dark and light."""
from chromium import expect, open_game

# What WCAG asks of anything that isn't words.
PLAIN = 3


def contrast(one, other):
    return (max(one, other) + 0.05) / (min(one, other) + 0.05)


def set_theme(tab, forced_colors, scheme):
    tab.send("Emulation.setEmulatedMedia", features=[
        {"name": "forced-colors", "value": forced_colors},
        {"name": "prefers-color-scheme", "value": scheme}])
    tab.run("document.getAnimations().forEach(animation => animation.finish())")


def check_buttons(tab, selector, case):
    for name, box in zip(tab.each(selector, "it.ariaLabel ?? it.textContent"), tab.boxes(selector)):
        # The edge is left out, since a border doesn't say which button this is.
        face = [pixel for row in tab.lightness(box)[6:-6] for pixel in row[6:-6]]
        expect(contrast(min(face), max(face)) >= PLAIN, True, (case, name))


def check_bars(tab, percents, case):
    """Each bar has to stand out from its panel for as much of its track as its reading says."""
    for percent, box in zip(percents, tab.boxes(".track"), strict=True):
        rows = tab.lightness({**box, "x": box["x"] - 4, "width": box["width"] + 4})
        row = rows[len(rows) // 2]
        shown = 100 * sum(contrast(pixel, row[0]) >= PLAIN for pixel in row) / box["width"]
        expect(abs(shown - percent) <= 3, True, (case, f"a bar of {percent}% shows {shown:.0f}%"))


with open_game() as tab:
    for _ in range(20):
        tab.press()
        tab.wait(1830)
    tab.wait(2000)
    expect(tab.texts(".gauge strong"), ["78%", "9 s"])
    for theme in [("active", "light"), ("active", "dark")]:
        set_theme(tab, *theme)
        check_bars(tab, [78, 20], theme)
        check_buttons(tab, "[aria-label=Sound]", theme)
