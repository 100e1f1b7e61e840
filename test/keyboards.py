#!/usr/bin/env -S python3 -B
"""C and R work on other keyboards. Stet's test browser has only the US one."""
from chromium import expect, open_game

# What the keys in the places of C, R and X type, unshifted and then shifted.
NOT_LATIN = {
    "Russian": ["скч", "СКЧ"],
    "Greek": ["ψρχ", "ΨΡΧ"],
    "Hebrew": ["ברס"],
    "Arabic": ["ؤقء"],
    "Armenian": ["ցռխ"],
    "Georgian": ["ცრხ", "ჩღხ"],
    "Thai": ["แพป", "ฉฑป"],
    "Hindi, whose vowels are marks": ["मीं", "णईँ"],
    "Korean": ["ㅊㄱㅌ"],
    "Adlam, which lies beyond 16 bits": ["𞤷𞤪𞤿"],
}

# Latin letters, and things that aren't letters, some of which keyboards put in C's or R's place.
NOT_BY_PLACE = ["j", "P", "ç", "ı", "é", "ß", "ạ", ".", "7", "№", "٣", "Dead", "Unidentified"]


def is_climbing(tab):
    return tab.texts("#advice") == ["Up the rope! Hold your breath…"]


def effect_at_rope(tab, key, code, **more):
    tab.click(".hoard")
    for _ in range(20):
        tab.press()
    tab.press(key, code, **more)
    if is_climbing(tab):
        return "climb"
    return {"20 of 20": "nothing", "0 of 20": "start over"}.get(tab.texts("#progress")[0], "step")


with open_game() as tab:
    tab.click(".hoard")

    # Russian.
    tab.play_first_trip()
    tab.press("\u0441", "KeyC")
    expect(is_climbing(tab), True, "Russian C")
    tab.wait(3400)
    expect(tab.texts(".outcome p")[0], "10 gold in 18.48 s, and his stirring peaked at 6%.")
    tab.press("\u043a", "KeyR")
    expect(tab.texts(".briefing h2, #progress"), ["The Hoard", "0 of 20"], "Russian R")

    # Dvorak.
    tab.play_first_trip()
    tab.press("j", "KeyC")
    expect(tab.texts("#climb, #progress"), ["ClimbC", "20 of 20"], "Dvorak J")
    tab.press("c", "KeyI")
    expect(is_climbing(tab), True, "Dvorak C")

    for keyboard, rows in NOT_LATIN.items():
        for row in rows:
            effects = [effect_at_rope(tab, key, f"Key{place}") for key, place in zip(row, "CRX", strict=True)]
            expect(effects, ["climb", "start over", "nothing"], (keyboard, row))

    for code in ["KeyC", "KeyR"]:
        for key in NOT_BY_PLACE:
            expect(effect_at_rope(tab, key, code), "nothing", (key, code))
        expect([effect_at_rope(tab, key, code) for key in "cCrR"], ["climb"] * 2 + ["start over"] * 2, code)

    # Ctrl and a held C do nothing here either.
    expect(effect_at_rope(tab, "\u0441", "KeyC", modifiers=2), "nothing", "Ctrl and C")
    expect(effect_at_rope(tab, "\u043a", "KeyR", modifiers=2), "nothing", "Ctrl and R")
    expect(effect_at_rope(tab, "\u0441", "KeyC", autoRepeat=True), "nothing", "a held C")
