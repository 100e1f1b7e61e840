# Across the Sleeping Giant

This is a game of timing, played in a web page. A thief has to cross a sleeping giant, take the
treasure at his throat, and get back to her rope before a 45-second candle burns out. Every step
sets him wobbling. A step half a wobble later cancels that, and one a whole wobble later doubles it.

## Starting it

The game is written in Stet, whose pages are experimental, and it has only been tried in Chromium.
You need `stet`, and Node 22.15 or later. Here is a first night, from start to finish.

1. Run this in the project's folder, and leave it running.

       stet run

2. Open http://127.0.0.1:8080. A card introduces night 1, The Silver Spoon.
3. Click **Show me**, and watch the dial over the thief. She takes 20 steps, in pairs, and climbs
   out. After about 22 seconds, a card reads "That's how it's done".
4. Click **Let me try**, and take the same steps with Space. If your timing is exactly hers, the
   night ends with three stars and this card:

   > **The Silver Spoon is yours**
   >
   > There and back in 18.48 s, and his stirring peaked at 8%.

## Playing

To step, press **Space** or **Enter**, or click or tap the picture or the Step button. **R** starts
the night over.

- **The dial** over the thief goes round once a wobble. Step as its bead crosses the green. After a
  fumble, the green moves to where the next steps can make up for it.
- **The meter** shows the motion at his head. He stirs while its needle is in the red, and settles
  while it's in the green. The gauge beside it shows how near he is to waking.
- **The trace** draws each tremor and their sum. On the way back it unrolls to show the whole night.

There are five nights, each with three stars to earn. They bring footholds in threes, buttons that
ring twice as hard, heavier loot, and at last no dial.

The sixth choice, **the Hoard**, is open from the start, and is played for gold. She makes up to
five trips in one night, with an ever heavier sack. Each time that she's back at the rope, you can
step to go for more, or press **C** or click **Climb** to leave with what she has.

## Known limits

- At 320 by 460 the page doesn't quite fit. It scrolls by 6 pixels, or by 18 with a touch screen.
- Climb ignores a tap while another finger is down on Step.
- A Space that's still held from a step closes the help as it lifts, if Shift is held too.
- A damaged save counts as none, with no warning.
- If two tabs save at the same instant, one of their two hauls can be lost.

## The rules, and how sure they are

Each rule is under one of three headings.

- **Proved** means that it holds for every input of the game's own reckoning, which uses whole
  numbers only. No proof covers the keys, the screen or the browser's storage. Nor is it proved that
  the game can't stop with an error as time passes.
- **Only tested** means that tests try it on chosen cases.
- **Details** are the finer rules, and the choices that were made where the brief was silent. They
  aren't proved, and a test may not cover them.

### Good timing cancels a step

**Proved**

- A step moves her exactly one foothold, and can't fail. It starts one tremor at that moment, with
  that foothold's rate and force. Time alone never moves her.
- The meter reads the sum of every step's tremor as it reaches his head, from every trip, and after
  the night's end too. Nothing takes a tremor away.
- Every tremor reaches his head, with between about two thirds of its force and all of it. A heavier
  step never shakes him less.
- Two equal steps on one region cancel if they're half a wobble apart. Once both have reached his
  head, at most about a sixteenth of one is left. A whole wobble apart, they at least double it.
- The belly, ribs and collarbone ring at different rates. The clock is fine enough for a step to
  land exactly half a wobble, or a third of one, after the last.
- On the five nights, a step back is heavier than a like step out.

**Only tested**

- A tremor is shaped like a fading sine wave, and threes and buttons cancel. The figures for the
  rates and the loads are only tested too.
- Each route runs out and back over all three regions, with the loot taken at the far end.
- Every night can be won with three stars, and by following the dial. Steps a whole wobble apart
  lose, and so do 20 sample runs of random steps on each night.
- On the five nights, a steady press every 310 ms or less wakes him. A slower steady beat can win,
  but it stirs him more than halfway, and so never earns the star for softness. Every beat was
  tried, in steps of 10 ms, and these are the ones that win:

  | Night | Milliseconds between presses |
  |-|-|
  | 1 | 320 to 370, 470 to 560, 1820 to 1850 |
  | 2 | 430, 510 to 550, 1820 to 1840 |
  | 3 and 4 | none |
  | 5 | 440 to 470 |

- A steady beat does better in the Hoard. Twenty presses and then C get away with 10 gold. His
  stirring peaks at 93% if they're 310 ms apart, and at 32% if they're 2.49 s apart.

### Only motion wakes him, and a night ends fairly

**Proved**

- Only the meter's reading changes his stirring. It falls while the reading is calm, and otherwise
  rises, never more slowly for more motion.
- He wakes exactly when his stirring reaches 100%. Three seconds at twice the calm limit are enough.
- To escape one of the five nights, she has to tread on every foothold.
- She's away 2 s into the climb if he's still asleep, however he's ringing. Nothing undoes a climb.
- Nobody is still on foot once the candle is out. It never ends a night early, at the rope or during
  the climb.
- Once a night is over, its outcome, stirring and stars never change.

**Only tested**

- He stirs and settles at the right speed. Whole nights with sloppy timing are compared with a plain
  model at every tick.
- After any ending, the needle and its spoken label follow the motion at his head until that dies
  away. The card, the gauges and the trace stay as they were, even if it goes into the red.

**Details**

- The candle is there because waiting for each tremor to fade would otherwise always win. When it
  goes out the thief gives up, and the giant sleeps on.
- He can still wake during the climb, but it's short enough that on the first night the last pair
  can be stamped together.

### The Hoard pays what it promises

**Proved**

- The sack starts empty, and gains a treasure only with the last step of each way out. One to five
  treasures come to 10, 30, 60, 100 and 150 gold, so each is worth 10 more than the last.
- Each treasure adds 10% of an empty-handed step to every later step, out or back. A button doubles
  the whole.
- Each treasure adds 20 s to the candle, up to 45 s. Nothing else ever adds to it.
- She can't leave in the middle of a trip. She waits at the rope after each trip but the last, and
  after that one she climbs at once.
- Climb works only while she waits, and is no step. If the candle goes out then, she climbs, unless
  he wakes at that same moment.

**Only tested**

- The trips have the footholds of nights 1 to 5, and the fifth has no dial.
- His stirring carries over from trip to trip, and the candle burns while she waits. A hundred
  nights of the Hoard, which end in every way, are compared with a plain model at every tick.

**Details**

- Step's count, the trace and the trace's spoken label keep to the current trip. The trace also has
  whatever was still ringing when that began. The sack's gold is a third gauge.
- At the rope she stays on her last foothold. The advice also gives the next figure's timing, and
  keeps to the gold even if he's stirring. The next trip stays in the picture once she climbs.

### Your stars and gold are kept

**Proved**

- Only an escape from one of the five nights earns stars. It earns one, another if his stirring
  never read more than 40%, and another if her steps, first to last, took no longer than the card
  allows.
- A night's best is the most stars that it has been given. A result changes no other night's.
- A haul adds exactly its gold to the total. It becomes the best only if it's the first, has more
  treasures, or has as many in less time from first step to last, and then it always does.
- The haul that's sent to be saved is that escape's, with its treasures and its time. This one rests
  on Stet's experimental model of a page.

**Only tested**

- Each night allows the right time for its third star.
- The browser saves the right stars. It saves an escape's gold too, and just once, and two tabs add
  to one total. A loss, starting over or leaving saves no gold.

### Show me is only practice

Show me plays the night for you. In the Hoard it plays two trips and climbs. While it has her on
foot or at the rope, Step reads **Take over**, and any press that would step takes over. The rules
below rest on Stet's experimental model of a page, and each is proved only in part.

| Rule | Proved | Only tested |
|-|-|-|
| Taking over is her next step, at that moment. | It happens only while Show me has her on foot or at the rope, and asks for one step. | Each kind of press takes over, and adds no step of its own. He stirs as if you had made every step, which is tried at 20 moments on the five nights. |
| After that, Show me never steps or climbs for her. | Only a press or the game's clock can take a step. The clock chooses to climb only while the page counts Show me as playing. | Show me stops playing, and takes no more steps. |
| Once Show me has taken a step, that night saves no stars and no gold. | Taking over marks the night as helped if Show me had taken a step. Stars and gold are sent to be saved only in a night that's marked as your own. | The mark is right from the night's start to its end, and nothing is saved in another way. |

**Details**

- A night that's taken over carries on from where it was, and ends with the usual card. An escape
  still shows which goals it met, and offers the next night.
- A night that's taken over before Show me's first step is your own. A press just as Show me's next
  step is due takes that step's place.
- Once Show me has begun the climb, Step reads **My turn**, and a press starts afresh.
- Until Show me is taken over there's no Climb, and C does nothing.

### The game keeps your time

**Only tested**

- A press is timed by its own time stamp when no frame has come since the last. The page keeps the
  focus, without which a key would be timed by when it was handled.
- A night goes by exactly the time that it's in view, at as little as one frame a second. It waits
  while the tab is hidden or the help is open.

**Details**

- A hidden tab isn't leaving, so the climb waits too.
- A stall of the screen counts as time, unless it's over 2 s, when it counts as none.
- A late press isn't backdated. The clock never runs backward, so one that's heard only after a
  later frame counts from that frame.

### The pictures tell the truth

**Proved**

- Each tremor is handed to the trace's painter once. This rests on the experimental model too.

**Only tested**

- The needle, the gauges, the advice, the verdicts and the figures on the page show what the rules
  say.
- So do the thief's place, the ripples, the dial, the buttons, the candle, the loot, his waking, and
  each tremor's mark and line on the trace. The tests read the pixels at chosen moments, mostly on
  the first night. They also read the dial on nights 2, 4 and 5, the buttons on every night, and the
  Hoard's sack, candle, dial, next trip and second trace.
- The cloth under her swings at its region's rate, after every step of every night. The nightshirt
  still meets the mattress.
- The loot shows in the ripples. From stillness, each loaded step moves the cloth under her further
  than any like step out, by at least half of the load's extra.
- Between presses the thief never jumps from one place to another, however the night ends.

**Details**

- The brief's "trace of every tremor" on the trip back is taken both ways. The chart shows all of
  them, and whatever was left ringing on the way out goes on ringing.
- The ripples grow and shrink with a region's ringing. The cloth moves as freely on the way back as
  on the way out, but it only stretches so far. That and how the ripples spread are only a picture,
  and the meter doesn't depend on them.

### You can read it on your screen

**Only tested**

- Everything is in view in windows down to 320 by 460 and 640 by 280, but for the limit above. Climb
  covers neither the thief, the dial nor Step.
- The words of every button, both captions and the gauges are whole, and the trace's panel is never
  narrower than the meter's. That's meant for any window from 480 by 320 up. It's tried in 150
  windows, with and without a touch screen, but only in the test machine's fonts.
- The picture's words are as tall as 10-pixel type, and don't overlap, in fourteen windows. No
  briefing slices the belly's label at 390 by 800.
- An upright phone opens on the thief and the dial. When a narrow window leaves his face out of
  view, a portrait in a corner shows it, clear of the thief, the dial and the cards. The portrait
  stirs with him, and a tap on it is a step.
- An earned star is solid, and a missed one is an outline. The stars, the gauges' bars and the
  buttons can be read by lightness alone, in the page's own colors and in Chromium's emulation of
  forced colors, dark and light.

**Details**

- A narrow window follows the thief, and cuts to her whenever a night begins.
- As the picture shrinks, the labels lose their rates and the dial its "still", and a verdict may
  move to the dial's right. A picture that's under about 130 pixels high has no labels, and a label
  is left out while a card would hide part of its height.
- The captions of the meter and the trace use fewer words where their panels are narrow.
- His face counts as out of view when the picture's edge cuts any of it off, and not when a card
  lies over it. The portrait takes the top right corner, or another if something is in the way. If
  the outcome covers nearly all of a short picture, as at 320 by 620, no corner is clear, and the
  portrait is left out until the card goes.

### A key or a click does just one thing

**Only tested**

- A key, click or tap is exactly one step, however long it's held. It can't go on to work a card's
  button, or Climb, that has appeared since. C and Climb are never a step.
- On the card at the end of a night, a fresh Space or Enter works the first button, wherever you
  have clicked or tapped. A button that you've reached with Tab keeps its own keys.
- A click that works nothing doesn't change what Space and Enter do. A slide off a button and a
  right click are tried on five screens, and a middle click on four of the top bar's buttons.
- A double click on a button of a card or the help counts once, by mouse and by finger. That is, a
  click does nothing if it comes within 0.5 s and 30 pixels of the one that worked such a button.
- A key that types a letter that isn't Latin counts as the key in its place on a US keyboard, so R
  and C work on a Russian one. A Latin letter goes by what it types. Ten alphabets are tried.

**Details**

- The 0.5 s run from when the first click lifts to when the second goes down. A click that's held
  back doesn't start them again, and a button that's worked by a key starts none. Keys are never
  held back, and quick presses on the picture or on Step all count.
- Climb works on a click, and not as the pointer goes down, since it can't be undone. A C that's
  held from before the rope doesn't climb.

### What no test checks

These were tried by hand in Chromium, since the test browser can't do them.

- The sound's notes come on their beats, muting stops them, and the game plays on if the browser
  refuses sound. Nobody has listened to it.
- A click on Step with no pointer behind it is one step. A script's was tried, but no screen reader.
- A press that's handled late, because the page is busy, keeps its own time, even with the processor
  slowed twentyfold.

## Working on it

    stet run --watch    # serves the page, and takes each edit while it's open
    stet test --scripts # the page tests need Chromium, and the scripts in test/ Python too
    stet prove
    stet release        # writes the site to site/dist

The code is in site/src.

| To change | Look in |
|-|-|
| The rules, with their claims | tremor, night, sack, choice, sleep, heist, stars and treasury |
| The advice | ringing, coach, rehearsal and words |
| What a key or a click does, and the focus | input |
| The night that's being played | game, which clock runs and show_me can play |
| What's saved | saves |
| The claims about the whole page | app |
| What's on the page | header, cards, footer, instruments, help, canvases and site/style.css |
| The pictures and the sound | picture/ and sound |

Each .tests file is named for its subject. The tests share thieves.tests for playing by the rules,
and playing.tests, pointing.tests and screens.tests for the page. They read the pictures with
pixels.tests and swatch.tests. The plain models, the spec functions, and the figures and colors that
tests and claims spell out afresh are there to check the code, so keep them apart from it. The
scripts in test/ drive the built site in Chromium, for what Stet's test browser can't do.

The page uses Stet's look, icons and dialog. It leaves widgets/shortcuts, since R and C are the only
shortcuts, and a step or a climb needs its key's time stamp and has to ignore repeats. The briefing
and the outcome aren't dialogs, because the trace and the choice of night have to stay usable beside
them.
