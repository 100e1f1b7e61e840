# Reviews

## 2027-01-09, after "Take over from Show me" (2b0c116)

One small bug, in the layout. None was found in the rules, in taking over or in what's saved.

### What was tried

All of it was on the built page, in Chromium.

- 316 random nights by key, mouse and touch, with a held clock, beside a separately written model.
  They had 164 takeovers, the Hoard, every ending, the help, Sound, C, Climb and reloads. The button,
  the gauges, the cards and the saved stars and gold always agreed with the model.
- 26 windows, with every briefing, Show me, the rope and a takeover's card. No label was sliced, and
  no button was covered.
- Double clicks, R as she gets away, a stalled screen, two tabs, and storage that's full or blocked,
  which the page warns of.

### Bugs

1. **"Take over" and "My turn" spill out of their button on a large phone that's lying down.**
   - Input: in a window of 844 by 390, click Show me. Look at the button at 4 s, and at 19 s.
   - Right: the words fit the button, as they do at 832 by 390. README.md has the page fit windows
     down to 640 by 280.
   - Seen: the button is 96 pixels wide, "Take over" is 101 and "My turn" is 100. The dark letters
     run off onto the dark page, so part of the "T" and of the "r" is lost. "Take over" does the
     same at 833 by 390, 852 by 393, 932 by 430 and 1280 by 512, but not at 1280 by 513. The button
     still works.

### For the owner to decide

- **A double click on Show me takes over at once.** At 1200 by 760, with the clicks 0.1 s apart, the
  second lands on the picture. She stops at 2 of 20, his stirring reads 58% at 3 s, nothing is
  shown, and the candle ends the night. A double click on Next night likewise skips the briefing and
  lights the candle. Both follow from "a press is a step".
- **A night that's taken over saves nothing,** which is README.md's open question. That holds even
  if Show me took only the first step. The card and the help say so.
- **The trace's caption is still cut off in two small windows** that the ticket doesn't name. It
  reads "Every tre…" at 500 by 400, and "The l…" at 480 by 320.
- **At 320 by 460 the page is 6 pixels too tall,** so it scrolls. No control is hidden.
- **Two tabs can lose a haul,** as the ticket accepts. Two escapes with 10 gold, timed for the same
  millisecond, left a total of 10 with no warning. From 10 ms apart, both were kept.
- **A stall of over 2 s counts as no time,** as README.md says. After a step and a stall of 2.5 s,
  the candle still read 45 s, so such a night's time is shorter than it really took.

### What's called proved

README.md said that the clock steps only while Show me has the controls, and that taking over takes
them from it. The claims say less. In a scratch copy, `stet prove` passed with each of these slips:

- `tick` calls `@heist.step()` itself in any night that isn't the player's own, so that Show me goes
  on stepping after it's taken over.
- `is_showing` stays true after a takeover, and every escape saves three stars.

The committed program does neither. README.md now says that these parts are only tested.

## 2027-01-09, a second look at the same code (0ad3768)

Two bugs, one in the keys and one in how stars are shown. None was found in the rules or in what's
saved. The bug in the review above is still open.

### What was tried

This went where the review above didn't. It was on the built page in Chromium, but for the last item.

- The focus: Tab to Show me and to Climb, a pointer that slides off a button, the other mouse
  buttons, a held Enter, a Russian keyboard, and each way out of the help.
- The real clock, with the processor slowed up to twentyfold, and with presses during stalls of 1.7
  and 3.2 s. Night 1's time always came out within 0.01 s.
- The sound, by recording its notes. The belly's come on their beats, after a key or a tap, and stop
  for muting and for the help. Nobody has listened to it yet.
- 17 windows with a touch screen's larger buttons, two thumbs, large type and high contrast.
- Damaged saves, and Back to a night in progress after another tab had saved gold.
- The verdict on every step of every Show me, and of all five trips played by the advice. None was
  a bad one. A frame took 10 ms at the Hoard's end, and 12,000 frames added 0.5 MB of memory.
- Every steady beat up to 2.5 s, in steps of 1 ms, in a separately written model. On the five nights,
  none earns the star for softness.

### Bugs

1. **After a click on the top bar is called off, the next Space throws the night away.**
   - Input: at 1200 by 760, play two trips of the Hoard by Space, to the rope with 30 gold. Press the
     mouse on Start over, slide off it, and let go, which rightly does nothing. Then press Space.
   - Right: she begins trip 3, at 1 of 28. README.md has Space step, and keeps a button's own keys for
     one that's reached by Tab. Space does step after the same slide off Climb.
   - Seen: she's at 0 of 20, with the briefing showing and the 30 gold gone. No focus ring had warned
     of it. On night 1, Enter does the same, and a slide off Night 3, or a right or middle click on it,
     has Space switch to that night. After a slide off Sound or How to play, Space works that button
     and takes no step.
   - The cards have it too. Win night 1, slide off Try again, and press Space. That replays night 1,
     though README.md says that it works the first button, Next night, unless Tab was used.
2. **In high contrast, stars that were missed look just like stars that were earned.**
   - Input: turn on forced colors, as Windows' contrast themes do (here they were emulated). With
     nothing saved, play night 1 with a press every 1.83 s.
   - Right: one star of three, since it takes 34.77 s and stirs him to 87%. Nights 2 to 5 have none.
   - Seen: the card has three solid stars, all alike, and so does the button of each of nights 2 to 5.
     The right star is saved, and the card's spoken labels are right. The gauges also lose their
     bars, and in a light theme the Sound button is all but invisible.

### For the owner to decide

- **A steady beat does better in the Hoard than README.md says.** It says that a press every 310 ms
  or less wakes him, and that a steady win stirs him more than halfway, but its table has only the
  five nights. In the Hoard, 20 presses 310 ms apart and then C get away with 10 gold, at 93%. At
  2.49 s apart they do so at 32%.
- **C and R do nothing on a Russian keyboard,** where those keys type "с" and "к". The first looks
  just like the C that Climb shows. The buttons still work.
- **Climb ignores a tap while the other thumb is still down on Step,** though two fingers can step. A
  second tap, by itself, climbs.
- **A damaged save counts as none, with no warning.** With the Hoard's text cut short after a total
  of 500, the next escape said "A new best! Your total is now 10 gold." Stars go the same way. The old
  text is kept in the browser, where a player can't see it. The damage was done by hand.
- **With a touch screen, 320 by 460 is 18 pixels too tall,** and not 6, so the bottom 9 pixels of Step
  are off the screen.
