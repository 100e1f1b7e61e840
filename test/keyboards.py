#!/usr/bin/env -S python3 -B
"""C and R work on other keyboards. Stet's test browser has only the US one."""
from chromium import expect, open_game


def is_climbing(tab):
    return tab.texts("#advice") == ["Up the rope! Hold your breath…"]


with open_game() as tab:
    tab.click(".hoard")

    # Russian.
    tab.play_first_trip()
    tab.press("\u0441", "KeyC")
    expect(is_climbing(tab), True, "Russian C")
    tab.wait(3400)
    expect(tab.texts(".outcome p")[0], "10 gold in 18.48 s, and his stirring peaked at 6%.")
    tab.press("\u043a", "KeyR")
    expect(tab.texts(".briefing h2, #progress"), ["The Hoard", "0 of 20"], "Russian R")

    # Dvorak.
    tab.play_first_trip()
    tab.press("j", "KeyC")
    expect(tab.texts("#climb, #progress"), ["ClimbC", "20 of 20"], "Dvorak J")
    tab.press("c", "KeyI")
    expect(is_climbing(tab), True, "Dvorak C")
