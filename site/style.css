@import "stet/look";

@palette { color: #ffbe5c; gray: cool }

:root {
  --font-heading: "Iowan Old Style", Palatino, Georgia, "Liberation Serif", serif;
  --night: #0e1024;
  --panel: #191c3a;
  --edge: #30345f;
  --moonlight: #f3efff;
  --dim: #a9aed6;
  --gold: #ffbe5c;
  --calm: #7ff0c0;
  --alarm: #ff6b6b;
}

body {
  background: var(--night);
  color: var(--moonlight);
}

.game {
  display: grid;
  grid-template: auto minmax(6rem, 1fr) auto / minmax(0, 1fr);
  height: 100dvh;
  background: var(--night);
  outline: none;
}

.game > header {
  display: flex;
  flex-wrap: var(--header-wrap);
  align-items: center;
  gap: var(--header-gap);
  padding: var(--header-padding);
}

h1 {
  margin: 0 auto 0 0;
  font-size: var(--title-size);
  white-space: nowrap;
}

.stage {
  position: relative;
}

#scene {
  position: absolute;
  width: 100%;
  height: 100%;
}

/* A press on one of these is a step. */
.step-surface {
  cursor: pointer;
  touch-action: none;
  user-select: none;
  -webkit-tap-highlight-color: transparent;
}

.game > footer {
  display: grid;
  grid-template: var(--footer-grid);
  gap: var(--footer-gap);
  padding: var(--footer-padding);
}

#advice {
  grid-column: 1 / -1;
  margin: 0;
  font: var(--advice-size) / 1.3 var(--font-heading);
  text-align: center;
}

#advice em {
  color: var(--gold);
}

#step {
  flex-direction: column;
  gap: 0.1rem;
  height: auto;
  border-radius: 0.75rem;
  font-variant-numeric: tabular-nums;
}

#step.spent {
  opacity: 0.4;
}

#step strong {
  font: 700 var(--step-size) var(--font-heading);
}

#step.wordy strong {
  font-size: var(--wordy-step-size);
}

#step small {
  color: inherit;
}

/* This lies on his side, clear of the thief, the dial, the treasure and his face. */
#climb {
  position: absolute;
  bottom: min(9%, 9vw, 3rem);
  left: 50%;
  translate: -50%;
  box-shadow: 0 0 0 0.2rem var(--night);
  font: 700 1.25rem var(--font-heading);
}

#climb kbd {
  background: none;
  font-size: 0.75rem;
}

.instrument {
  display: grid;
  grid-template: auto minmax(0, 1fr) / minmax(0, 1fr);
  gap: var(--instrument-gap);
  margin: 0;
  padding: var(--instrument-padding);
  border: 1px solid var(--edge);
  border-radius: 0.75rem;
  background: var(--panel);
}

.instrument canvas {
  width: 100%;
  height: 100%;
}

.instrument figcaption, .gauge span {
  margin: 0;
  color: var(--dim);
  font-size: 0.8rem;
  white-space: nowrap;
}

.instrument figcaption {
  overflow: var(--caption-overflow);
  text-overflow: ellipsis;
}

.trace { container: trace / inline-size }
.meter { container: meter / inline-size }

figcaption .short {
  display: none;
}

@container trace (width < 17.5rem) {
  figcaption .full { display: none }
  figcaption .short { display: inline }
}

@container meter (width < 7rem) {
  figcaption .full { display: none }
  figcaption .short { display: inline }
}

.gauges {
  grid-template-rows: auto auto;
  align-content: space-evenly;
}

.gauge p {
  display: flex;
  justify-content: space-between;
  align-items: baseline;
  margin: 0 0 0.2rem;
  font-variant-numeric: tabular-nums;
}

/* The narrowest windows need this to fit "Stirring 100%". */
@media (width <= 22rem) {
  .gauge strong { font-size: 0.8rem }
}

.track {
  height: 0.6rem;
  overflow: hidden;
  border-radius: 1rem;
  background: var(--night);
}

.track div {
  height: 100%;
  background: var(--gold);
}

.urgent .track div {
  background: var(--alarm);
}

/* The Hoard has a third gauge in the same space. */
.crowded {
  gap: 0;
}

.crowded .gauge p {
  margin-bottom: 0.1rem;
  font-size: 0.9rem;
  line-height: 1.1;
}

.crowded .track {
  height: 0.25rem;
}

header nav {
  display: flex;
  gap: var(--nav-gap);
}

.tools {
  display: flex;
  gap: 0.35rem;
}

.tools > button {
  background: none;
  color: var(--moonlight);
}

.night {
  width: var(--night-width);
  height: var(--night-height);
  border: 1px solid var(--edge);
  border-radius: 0.6rem;
  background: var(--panel);
  font-weight: 700;
  line-height: 1.1;
  text-align: center;
}

.night.hoard {
  width: 3.6rem;
  font-size: 0.8rem;
}

.night:hover, .night[aria-pressed="true"] {
  border-color: var(--gold);
  color: var(--gold);
}

.overlay-card {
  position: absolute;
  top: 1rem;
  left: 50%;
  display: grid;
  gap: 0.6rem;
  width: min(30rem, 100% - 1.5rem);
  padding: 1rem 1.25rem;
  translate: -50%;
  border: 1px solid var(--edge);
  border-radius: 1rem;
  background: rgb(14 16 36 / 0.96);
  font-size: 0.95rem;
  text-align: center;
}

.overlay-card h2, .overlay-card p {
  margin: 0;
}

.overlay-card h2, .help h2 {
  font: 700 1.8rem / 1.1 var(--font-heading);
}

.overlay-card h2 small {
  display: block;
  color: var(--gold);
  font: 600 0.75rem / 1.6 var(--font-sans);
  letter-spacing: 0.12em;
  text-transform: uppercase;
}

.overlay-card .row {
  justify-content: center;
}

.overlay-card button:not(.primary) {
  background: var(--edge);
}

kbd {
  border-color: currentColor;
  color: inherit;
}

.prompt {
  color: var(--calm);
  font-weight: 600;
}

.winnings {
  color: var(--gold);
  font-weight: 600;
}

.night small {
  display: block;
  color: var(--gold);
  font-size: 0.62rem;
}

.unearned, .goals b {
  color: var(--dim);
}

.goals {
  display: grid;
  grid-template-columns: repeat(3, 1fr);
  margin: 0 0 0.25rem;
  padding: 0;
  color: var(--dim);
  font-size: 0.85rem;
  list-style: none;
}

.goals li {
  margin: 0;
}

.goals b {
  display: block;
  font-size: 2.5rem;
  line-height: 1.1;
}

.goals .met b {
  color: var(--gold);
  text-shadow: 0 0 1rem rgb(255 190 92 / 0.6);
}

/* The cards and Climb are smaller on any phone. Each kind places its own briefing, below. */
@media (width <= 36rem), (height <= 32rem) {
  .overlay-card {
    gap: 0.35rem;
    padding: 0.6rem 0.75rem;
    font-size: 0.82rem;
  }

  .briefing {
    position: fixed;
    width: auto;
    translate: none;
    border-radius: 0.75rem;
    background: var(--panel);
  }

  .outcome { top: 0.4rem }
  .overlay-card h2 { font-size: 1.25rem }
  .briefing h2 small { display: inline }
  .goals b { font-size: 1.5rem }
  #climb { padding-inline: 0.7rem; font-size: 1.1rem }
  #climb kbd { display: none }
}

.help {
  width: min(38rem, 100% - 1.5rem);
  max-width: none;
  border-color: var(--edge);
  background: var(--panel);
}

.help p {
  color: inherit;
}

.help li + li {
  margin-top: 0.35rem;
}

.help b {
  color: var(--gold);
}

/* The button has the focus, so it would scroll the help to its foot unless it stayed in view. */
.help button {
  position: sticky;
  bottom: 0;
  display: block;
  margin-left: auto;
}

.examples {
  display: grid;
  grid-template-columns: 1fr 1fr;
  gap: 1rem;
}

.examples figure {
  margin: 0;
}

.examples svg {
  width: 100%;
  border-radius: 0.5rem;
  background: var(--night);
  fill: none;
}

.part {
  stroke: var(--gold);
  stroke-width: 0.7;
}

.sum {
  stroke: var(--moonlight);
  stroke-width: 2;
}

/* Window sizes. Every window is of just one kind, so the blocks below never overlap. A large window
   gets the sizes in the first, and any other gets those with the changes in its own block.

                            Up to 36rem wide    Up to 52rem      Wider
   Over 32rem high          upright phone       medium window    large window
   Lower, and portrait      upright phone
   Lower, and landscape     small lying phone   lying phone      large lying phone

   On a phone the briefing covers the trace, which is still empty, and not the thief. */
:root {
  --header-wrap: nowrap;
  --header-gap: 0.5rem 1rem;
  --header-padding: 0.5rem 1rem;
  --title-size: 1.5rem;
  --nav-gap: 0.35rem;
  --night-width: 2.9rem;
  --night-height: 2.5rem;
  --footer-grid: auto 8rem / 9rem minmax(0, 1fr) 13rem 12rem;
  --footer-gap: 0.6rem;
  --footer-padding: 0.6rem 1rem 1rem;
  --advice-size: 1.2rem;
  --step-size: 1.75rem;
  --wordy-step-size: 1.5rem;
  --instrument-gap: 0.25rem;
  --instrument-padding: 0.5rem 0.75rem;
  --caption-overflow: visible;
}

/* A medium window, such as 768 by 1024. */
@media (36rem < width <= 52rem) and (height > 32rem) {
  :root {
    --header-wrap: wrap;
    --header-gap: 0.25rem;
    --header-padding: 0.35rem 0.6rem 0.5rem;
    --title-size: 1.2rem;
    --footer-grid: auto 8rem / 6rem minmax(0, 1fr) 9rem 8rem;
    --footer-gap: 0.4rem;
    --footer-padding: 0.4rem 0.6rem 0.6rem;
    --advice-size: 1rem;
    --step-size: 1.35rem;
    --wordy-step-size: 1rem;
    --caption-overflow: hidden;
  }
}

/* An upright phone, such as 390 by 800. The instruments stack up, and Step goes under the thumb. */
@media (width <= 36rem) and (height > 32rem), (width <= 36rem) and (orientation: portrait) {
  :root {
    --header-wrap: wrap;
    --header-gap: 0.25rem;
    --header-padding: 0.35rem 0.6rem 0.5rem;
    --title-size: 1.2rem;
    --night-height: 2.2rem;
    --footer-grid:
      "advice advice advice" 2.7rem
      "trace trace trace" 5.5rem
      "meter gauges step" 6.25rem / minmax(0, 1.15fr) minmax(0, 1fr) minmax(0, 0.9fr);
    --footer-gap: 0.4rem;
    --footer-padding: 0.4rem 0.6rem 0.6rem;
    --advice-size: 1rem;
    --step-size: 1.35rem;
    --wordy-step-size: 1rem;
    --instrument-padding: 0.35rem 0.5rem;
    --caption-overflow: hidden;
  }

  header nav { order: 1; width: 100% }
  .night { flex: 1 }
  #advice { grid-area: advice; align-self: center }
  #step { grid-area: step }
  .trace { grid-area: trace }
  .meter { grid-area: meter }
  .gauges { grid-area: gauges }
  .briefing { inset: auto 0.6rem 7.25rem }

  /* On the narrowest, the gauges' words need the padding's room too. */
  @media (width <= 22rem) {
    .gauges { padding-inline: 0.35rem }
  }
}

/* A small phone that's lying down, such as 568 by 320. The meter has no fixed width here, or the
   trace would get only what's left. */
@media (width <= 36rem) and (height <= 32rem) and (orientation: landscape) {
  :root {
    --header-wrap: wrap;
    --header-gap: 0.25rem;
    --header-padding: 0.15rem 0.6rem;
    --title-size: 1.2rem;
    --nav-gap: 0.2rem;
    --night-width: 2.35rem;
    --night-height: 2rem;
    --footer-grid: auto 4.75rem / 5.5rem minmax(0, 1.4fr) minmax(0, 1fr) 7rem;
    --footer-gap: 0.2rem 0.4rem;
    --footer-padding: 0.2rem 0.6rem 0.4rem;
    --advice-size: 0.9rem;
    --step-size: 1.35rem;
    --wordy-step-size: 1rem;
    --instrument-gap: 0;
    --instrument-padding: 0.15rem 0.5rem;
    --caption-overflow: hidden;
  }

  .briefing { inset: auto 0.6rem 0.4rem 6.5rem }
}

/* A phone that's lying down, such as 800 by 370. The picture gets nearly all the height. */
@media (36rem < width <= 52rem) and (height <= 32rem) {
  :root {
    --header-wrap: wrap;
    --header-gap: 0.25rem;
    --header-padding: 0.15rem 0.6rem;
    --title-size: 1.2rem;
    --nav-gap: 0.2rem;
    --night-width: 2.35rem;
    --night-height: 2rem;
    --footer-grid: auto 4.75rem / 6rem minmax(0, 1fr) 9rem 8rem;
    --footer-gap: 0.2rem 0.4rem;
    --footer-padding: 0.2rem 0.6rem 0.4rem;
    --advice-size: 0.9rem;
    --step-size: 1.35rem;
    --wordy-step-size: 1rem;
    --instrument-gap: 0;
    --instrument-padding: 0.15rem 0.75rem;
    --caption-overflow: hidden;
  }

  .briefing { inset: auto 0.6rem 0.4rem 7rem }
}

/* A large phone that's lying down, such as 844 by 390. */
@media (width > 52rem) and (height <= 32rem) {
  :root {
    --header-padding: 0.15rem 1rem;
    --nav-gap: 0.2rem;
    --night-width: 2.35rem;
    --night-height: 2rem;
    --footer-grid: auto 4.75rem / 6rem minmax(0, 1fr) 9rem 8rem;
    --footer-gap: 0.2rem 0.4rem;
    --footer-padding: 0.2rem 1rem 0.4rem;
    --advice-size: 0.9rem;
    --wordy-step-size: 1rem;
    --instrument-gap: 0;
    --instrument-padding: 0.15rem 0.75rem;
  }

  .briefing { inset: auto 0.6rem 0.4rem 7rem }
}

/* Forced colors wipe out backgrounds, except that a pressed button keeps the page's own colors. */
@media (forced-colors: active) {
  .tools > button {
    forced-color-adjust: auto;
  }

  /* The browser puts a solid plate behind all words here. Being positioned lifts a track above
     those plates, which would otherwise cut into it where the gauges are crowded. */
  .track {
    position: relative;
    outline: 1px solid;
  }

  .gauge .track div {
    background: CanvasText;
  }

  .instrument canvas {
    forced-color-adjust: none;
    background: var(--panel);
  }
}
