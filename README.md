# Across the Sleeping Giant

A game of timing, drawn on a canvas. A thief has to cross a sleeping giant, take the treasure at his
throat, and get back before a 45-second candle burns out. Every step sets him wobbling. A step half
a wobble later cancels that, and one a whole wobble later doubles it.

It's written in Stet, whose pages are experimental. It has only been tried in Chromium.

    stet run --watch    # serves it at http://127.0.0.1:8080, and needs Node 22.15 or later
    stet test --scripts # the page tests need Chromium, and the scripts in test/ Python too
    stet prove
    stet release        # writes the site to site/dist

## Playing

Press **Space**, or tap the picture, to step. **R** starts over, and **Show me** plays the night for
you. While the card at the end of a night shows, Space or Enter works its first button, unless
you've gone to another with Tab. A click that works nothing, such as a right click or one that
slides off its button, doesn't change what Space and Enter do.

A key that types a letter that isn't Latin counts as the key in its place on a US keyboard, so R and
C work on a Russian one. A Latin letter goes by what it types, wherever its key is.

A click or tap does nothing if it comes within 0.5 s and 30 pixels of the one that worked a button
on a card or in the help, so a double click there counts once. Keys are never held back, and quick
presses on the picture or on Step all count.

- **The dial** over the thief goes round once a wobble. Step as its bead crosses the green. After a
  fumble, the green moves to where the next steps can make up for it.
- **The meter** shows the motion at his head. He stirs while its needle is in the red, settles
  while it's in the green, and wakes at 100%. He can still wake during her two-second climb out.
- **The trace** draws each tremor and their sum. On the way back it unrolls to show the whole night.
- **The portrait** in a corner shows his face, whenever a narrow window leaves it out of view.

There are five nights. They bring footholds in threes, buttons that ring twice as hard, heavier
loot, and at last no dial. Each has three stars: for getting away, for keeping his stirring to 40%,
and for speed. An earned star is solid, and a missed one is an outline. The browser keeps your best.
The game waits while the tab is hidden or the help is open. A narrow window opens on the thief, and
follows her.

### Taking over from Show me

While Show me has her on foot or at the rope, Step reads **Take over**. Any press that would step
takes over, and is also her next step, at that moment. Everything carries on from where it was, and
Show me never steps or climbs for her again. The night ends with the usual card for its ending.

It's practice: once Show me has taken a step, that night saves no stars and no gold. One that's taken
over before Show me's first step is the player's own. When Show me has begun the climb there's
nothing to take over, so Step reads **My turn**, and a press starts afresh.

### The Hoard

The sixth choice is open from the start. She makes up to five trips in one night, over the footholds
of nights 1 to 5, and has no dial for the fifth. Every tremor rings on from one trip to the next,
and his stirring carries over.

- **The sack** holds all that she takes. The treasures are worth 10, 20, 30, 40 and 50 gold, and each
  adds 10% of an empty-handed step to every later step, out or back. Buttons double that.
- **The candle** gains 20 s with each treasure, but never holds more than 45 s.
- **At the rope,** after trips 1 to 4, she waits while the candle burns. A press begins the next trip,
  and commits her to all of it. **C** or **Climb** starts the climb, and so does the candle going
  out. After trip 5 she climbs at once.
- **The trace** and Step's count keep to the current trip. The trace also has whatever was still
  ringing when that began.
- **Gold** is kept only by the player's own escape, which adds the sack's to a total in the browser.
  That also keeps the best haul: the most treasures, and among equals the shortest time from first
  step to last. An exact tie isn't a new best. The Hoard has no stars.
  If two tabs save at the same instant, one of the two hauls can be lost.
- **Show me** plays two trips and climbs, and saves nothing, even if it's taken over.

## Known limits

- At 320 by 460 the page doesn't quite fit. It scrolls by 6 pixels, or by 18 with a touch screen.
- Climb ignores a tap while another finger is down on Step.
- A damaged save counts as none, with no warning.
- A steady beat does better in the Hoard than on the five nights. Twenty presses and then C get away
  with 10 gold, with his stirring at 93% if they're 310 ms apart, and at 32% if they're 2.49 s apart.

## The rules that it keeps

### Proved

These rules are proved of the game's own reckoning, which uses whole numbers only. No proof covers
the keys, the screen or the browser's storage. So it's **only tested** that one press is one step at
the right moment, that the pictures, the needle and the gauges show what the rules say, and that the
right stars and gold are saved. Nor is it proved that the game can't stop with an error as time
passes.

**Steps and tremors** (heist.stet, tremor.stet, choice.stet)

- A step moves her exactly one foothold, and can't fail. It starts one tremor at that moment, with
  that foothold's rate and force. Time alone never moves her.
- The meter reads the sum of every step's tremor as it reaches his head, from every trip, and after
  the night's end too. Nothing takes a tremor away.
- Every tremor reaches his head, with between about two thirds of its force and all of it. A heavier
  step never shakes him less.
- Two equal steps on one region cancel if they're half a wobble apart. Once both have reached his
  head, at most about a sixteenth of one is left. A whole wobble apart, they at least double it.
- The belly, ribs and collarbone ring at different rates. The clock is fine enough for a step to
  land exactly half a wobble, or a third of one, after the last.
- On the five nights, a step back is heavier than a like step out.

**His sleep** (heist.stet, sleep.stet)

- Only the meter's reading changes his stirring. It falls while the reading is calm, and otherwise
  rises, never more slowly for more motion.
- He wakes exactly when his stirring reaches 100%. Three seconds at twice the calm limit are enough.

**How a night ends** (heist.stet)

- To escape one of the five nights, she has to tread on every foothold. She can't leave the Hoard in
  the middle of a trip.
- She's away 2 s into the climb, if he's still asleep. Nothing undoes a climb.
- Nobody is still on foot once the candle is out. It never ends a night early, at the rope or during
  the climb.
- Once a night is over, its outcome, stirring and stars never change.

**The Hoard** (heist.stet, choice.stet, sack.stet)

- The sack starts empty, and gains a treasure only with the last step of each way out. One to five
  treasures come to 10, 30, 60, 100 and 150 gold.
- Each treasure adds 10% of an empty-handed step to every later step. A button doubles the whole.
- Each treasure adds 20 s to the candle, up to 45 s. Nothing else ever adds to it.
- She waits at the rope after each trip but the last. Climb works only then, and is no step. If the
  candle goes out while she waits, she climbs, unless he wakes at that same moment.

**Stars and gold** (stars.stet, treasury.stet)

- Only an escape from one of the five nights earns stars. It earns one, another if his stirring
  never read more than 40%, and another if her steps, first to last, took no longer than the card
  allows.
- A night's best is the most stars that it has been given. A result changes no other night's.
- A haul adds exactly its gold to the total. It becomes the best only if it's the first, has more
  treasures, or has as many in less time, and then it always does.

**Show me, and saving** (app.stet, game.stet, picture/trace.stet)

These rest on Stet's experimental model of a page, and each is proved only in part.

| Rule | Proved | Only tested |
|-|-|-|
| Taking over is one step. | It happens only while Show me has her on foot or at the rope, and asks for one step. | That a press takes over, and adds no step of its own. |
| After that, Show me never steps or climbs for her. | Only a press or the game's clock can take a step. The clock chooses to climb only while the page counts Show me as playing. | That Show me stops playing, and takes no more steps. |
| A night that Show me helped with saves nothing. | Taking over marks the night as helped if Show me had taken a step. Stars and gold are sent to be saved only in a night that's marked as the player's own. | That the mark is right from the night's start to its end, and that nothing is saved in another way. |
| An escape from the Hoard adds its gold once. | The haul that's sent to be saved is that escape's, with its treasures and its time. | That it's saved, and just once. |
| The trace has every tremor. | Each tremor is handed to the trace's painter once. | That it then shows. |

### Only tested

- That a key, click or tap is exactly one step, however long it's held, and is timed by its own time
  stamp when no frame has come since the last. That it can't go on to press a card's button.
- That a fresh Space or Enter works the first button of the card at the end of a night, wherever
  the player has clicked or tapped, and that a button reached by Tab keeps its own keys.
- That Space and Enter do the same after a click that works nothing as they would have without it.
  A slide and a right click are tried on every button of five screens, and a middle click on four
  of the top bar's.
- That a double click on any button of a card or the help does what one click does, by mouse and by
  finger, and that a click just outside the 0.5 s or the 30 pixels counts.
- That an escape's gold is saved, and just once, and that a loss, starting over, leaving or Show me
  saves none. That two tabs add to one total, unless they save at the same instant.
- That each kind of press takes over, and that the night then stays marked as taken over to its end,
  so that Show me keeps out of it and nothing is saved. That he stirs as if the player had made
  every step, which is compared with the rules at 20 moments of taking over on the five nights.
- That C and Climb are never a step, and that a press that began before Climb showed doesn't work it.
- That C and R go by their place in ten alphabets that aren't Latin, and never for a Latin letter.
- Which footholds each trip of the Hoard has. A hundred nights of it, which end in every way, are
  compared with a plain model at every tick.
- That the page keeps the focus, without which a key would be timed by when it was handled.
- That a night goes by exactly the time that it's in view, at as little as one frame a second.
- That a tremor is shaped like a fading sine wave, and that threes and buttons cancel. The rates,
  the loads, the pars, and how fast he stirs and settles. Whole nights with sloppy timing are
  compared with a plain model at every tick.
- That each route runs out and back over all three regions, with the loot taken at the turn.
- That every night can be won with three stars, and by following the dial. Steps a whole wobble
  apart lose, and so do 20 sample runs of random steps on each night.
- That on the five nights, a steady press every 310 ms or less wakes him. A slower steady beat
  **can win**, though it stirs him more than halfway, and so never earns the star for softness. Every
  beat was tried, in steps of 10 ms, and these are the ones that win:

  | Night | Milliseconds between presses |
  |-|-|
  | 1 | 320 to 370, 470 to 560, 1820 to 1850 |
  | 2 | 430, 510 to 550, 1820 to 1840 |
  | 3 and 4 | none |
  | 5 | 440 to 470 |

- That the cloth under her swings at its region's rate, after every step of every night.
- That from stillness, each loaded step moves the cloth under her further than any like step out, by
  at least half of the load's extra. That the nightshirt still meets the mattress.
- That the needle and its spoken label follow the motion at his head after each kind of ending,
  while the outcome, the stars, the gauges and the trace stay put.
- That between presses the thief never jumps from one place to another, however the night ends.
- That the pictures show what the rules say. The tests read the canvases' pixels at chosen moments,
  on the first night unless another is named:
  - the needle, and the thief on her foothold, after every step out and back
  - the ripples and the dial on each region, in both directions
  - each tremor's mark and line on the trace, and their sum, on the way back
  - the dial's green after every step of nights 2 and 4, and that night 5 has no dial after any
  - which footholds are drawn as buttons, on every night
  - the candle, the spoon and his waking
  - in the Hoard, the sack, the candle's refill, the next trip from the rope, the trace of trip 2,
    and whether there's a dial after each step
  - the thief and the dial as an upright phone opens
- That the stars, the gauges' bars and the buttons can be read by lightness alone, in the page's own
  colors and in forced colors, dark and light. Those are Chromium's emulation of them.
- That the picture's words are as tall as 10-pixel type, and don't overlap, in fourteen windows. That
  no briefing slices the belly's label at 390 by 800.
- That the words of every button, both captions and the gauges are whole, and that the trace's panel
  is never narrower than the meter's. That's meant for any window from 480 by 320 up. It's tried in
  145 of those, and at 320 by 460, 320 by 620, 390 by 800, 568 by 320 and 640 by 280, with and
  without a touch screen, but only in the test machine's fonts.
- That a narrow window has his face or his portrait in view, clear of the thief, the dial and the
  cards. That the portrait stirs with him, and that a tap on it is a step.
- The advice and verdicts, the figures on the page, saving, and that everything is in view in
  windows down to 320 by 460 and 640 by 280. That Climb covers neither the thief, the dial nor Step.

### Not checked by any test

These were tried by hand in Chromium, since the test browser can't do them.

- The sound. Its notes come on their beats, muting stops them, and the game plays on if the browser
  refuses it. Nobody has listened to it.
- A click on Step with no pointer behind it. A script's click is one step, but no screen reader has
  been tried.
- A press that's handled late, because the page is busy. It keeps its own time, even with the
  processor slowed twentyfold.

## Choices where the brief was silent

- "A trace of every tremor" on the trip back is taken both ways: the chart shows all of them, and
  whatever was left ringing on the way out goes on ringing.
- The candle is there because waiting for each tremor to fade would otherwise always win. When it
  goes out the thief gives up, and the giant sleeps on.
- Under the thief's feet, the ripples on the nightshirt keep each region's true beat, and grow and
  shrink with its ringing. The cloth moves as freely on the way back as on the way out, so the loot
  shows in the ripples, but it only stretches so far. That and how the ripples spread are only a
  picture, and the meter doesn't depend on them.
- Words in the picture are set at 10 pixels or more. As it shrinks, the labels lose their rates and
  the dial its "still", and a verdict may move to the dial's right. A picture that's under about 130
  pixels high has no labels, and a label is left out while a card would hide part of its height.
- The captions of the meter and the trace use fewer words where their panels are narrow.
- His face counts as out of view when the picture's edge cuts any of it off, and not when a card
  lies over it. The portrait takes the top right corner, or another if something is in the way. If
  the outcome covers nearly all of a short picture, as at 320 by 620, no corner is clear, and the
  portrait is left out until the card goes.
- The climb takes two seconds, however he's ringing. So on the first night the last pair can be
  stamped together.
- After any ending, the needle goes on following the motion at his head until that dies away. The
  outcome, the stars, the gauges and the trace stay as they were, even if it goes into the red.
- A late press isn't backdated. The clock never runs backward, so one that's heard only after a
  later frame counts from that frame.
- A stall of the screen counts as time, unless it's over 2 s, when it counts as none.
- A narrow window cuts to the thief whenever a night begins, and not only as the page opens.
- At the rope she stays on her last foothold. The advice also gives the next figure's timing, and
  keeps to the gold even if he's stirring. The next trip stays in the picture once she climbs.
- Climb works on a click, and not as the pointer goes down, since it can't be undone. A C that's
  held from before the rope doesn't climb. Until Show me is taken over there's no Climb, and C does
  nothing.
- The sack's gold is a third gauge. The trace's spoken label counts the current trip's steps.
- A hidden tab isn't leaving: the climb waits, like the rest of the game.
- The 0.5 s of a double click run from when the first click lifts to when the second goes down. One
  that's held back doesn't start them again, and a button that's worked by a key starts none.
- A press just as Show me's next step is due takes that step's place.
- An escape that was taken over still shows which goals it met, and offers the next night.

## The code

Everything is in site/src. The rules are tremor, night, sack, choice, sleep, heist, stars and
treasury. ringing, coach, rehearsal and words work out the advice. game has the state and the clock,
whose frames come through a port so that a test can hold them back. picture/ paints the canvases,
focus keeps a pointer from changing what the keys do, echo drops the second half of a double click,
and the rest are the views and the sound. The scripts in test/ drive the built site in Chromium, for
what Stet's test browser can't do.

The page uses Stet's look, icons and dialog. It leaves widgets/shortcuts, since R and C are the only
shortcuts, and a step or a climb needs its key's time stamp and has to ignore repeats. The briefing
and the outcome aren't dialogs, because the trace and the choice of night have to stay usable beside
them.
