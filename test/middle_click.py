#!/usr/bin/env -S python3 -B
"""A middle click works no button, so Space still steps after one."""
from chromium import expect, open_game

with open_game() as tab:
    tab.click(".hoard")
    for label in ["Start over", "Night 3", "Sound", "How to play"]:
        tab.press("r", "KeyR")
        tab.play_first_trip()
        tab.click(f"[aria-label='{label}']", button="middle")
        tab.press()
        expect(tab.texts("#progress, .gauge:last-child"), ["1 of 24", "Gold 10"], label)
        expect(tab.each("[aria-label=Sound]", "it.ariaPressed"), ["true"], label)
        expect(tab.texts(".help"), [], label)
