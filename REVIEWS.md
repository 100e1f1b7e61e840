# Reviews

## 2027-01-09, after "Take over from Show me" (2b0c116)

One small bug, in the layout. None was found in the rules, in taking over or in what's saved.

### What was tried

All of it was on the built page, in Chromium.

- 316 random nights by key, mouse and touch, with a held clock, beside a separately written model.
  They had 164 takeovers, the Hoard, every ending, the help, Sound, C, Climb and reloads. The button,
  the gauges, the cards and the saved stars and gold always agreed with the model.
- 26 windows, with every briefing, Show me, the rope and a takeover's card. No label was sliced, and
  no button was covered.
- Double clicks, R as she gets away, a stalled screen, two tabs, and storage that's full or blocked,
  which the page warns of.

### Bugs

1. **"Take over" and "My turn" spill out of their button on a large phone that's lying down.**
   - Input: in a window of 844 by 390, click Show me. Look at the button at 4 s, and at 19 s.
   - Right: the words fit the button, as they do at 832 by 390. README.md has the page fit windows
     down to 640 by 280.
   - Seen: the button is 96 pixels wide, "Take over" is 101 and "My turn" is 100. The dark letters
     run off onto the dark page, so part of the "T" and of the "r" is lost. "Take over" does the
     same at 833 by 390, 852 by 393, 932 by 430 and 1280 by 512, but not at 1280 by 513. The button
     still works.

### For the owner to decide

- **A double click on Show me takes over at once.** At 1200 by 760, with the clicks 0.1 s apart, the
  second lands on the picture. She stops at 2 of 20, his stirring reads 58% at 3 s, nothing is
  shown, and the candle ends the night. A double click on Next night likewise skips the briefing and
  lights the candle. Both follow from "a press is a step".
- **A night that's taken over saves nothing,** which is README.md's open question. That holds even
  if Show me took only the first step. The card and the help say so.
- **The trace's caption is still cut off in two small windows** that the ticket doesn't name. It
  reads "Every tre…" at 500 by 400, and "The l…" at 480 by 320.
- **At 320 by 460 the page is 6 pixels too tall,** so it scrolls. No control is hidden.
- **Two tabs can lose a haul,** as the ticket accepts. Two escapes with 10 gold, timed for the same
  millisecond, left a total of 10 with no warning. From 10 ms apart, both were kept.
- **A stall of over 2 s counts as no time,** as README.md says. After a step and a stall of 2.5 s,
  the candle still read 45 s, so such a night's time is shorter than it really took.

### What's called proved

README.md said that the clock steps only while Show me has the controls, and that taking over takes
them from it. The claims say less. In a scratch copy, `stet prove` passed with each of these slips:

- `tick` calls `@heist.step()` itself in any night that isn't the player's own, so that Show me goes
  on stepping after it's taken over.
- `is_showing` stays true after a takeover, and every escape saves three stars.

The committed program does neither. README.md now says that these parts are only tested.
