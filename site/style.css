@import "stet/look";

@palette { color: #e8b85c; gray: warm }

:root {
  --font-sans: "Iowan Old Style", "Palatino Linotype", Palatino, Georgia, serif;
  --font-heading: var(--font-sans);
  --font-size: 16px;
  --radius: 6px;
  --gold: #ecc878;
  --text: #f3e7d0;
  --dim: #bfaab4;
  --ember: #ff9447;
  --cool: #a3bbe6;
  --rule: rgb(236 200 120 / 0.2);

  /* The fortune's card and the offer are lettered in rust on the table's paper. */
  --paper: #f1e3c0;
  --rust: #7a2a16;

  /* These are the `red` and `cream` of src/paint/tags.stet. */
  --red: #a82318;
  --cream: #fff6df;
}

/* A large window has the table between two panels. The small layouts are at this file's end. */
.parlor {
  /* Two panels of 14rem, two gaps and two margins of 1.25rem, and 1rem for a scroll bar. */
  --beside-table: 34rem;
  /* The hint on how to aim, and the margin under it. */
  --below-table: 4rem;
  --table: min(100dvh - var(--below-table), 100vw - var(--beside-table));
  display: grid;
  grid-template-columns: minmax(14rem, 19rem) var(--table) minmax(14rem, 19rem);
  gap: 0.9rem 1.25rem;
  justify-content: center;
  min-height: 100dvh;
  padding: 0 1.25rem 1rem;
  background: radial-gradient(ellipse at 50% 0, #52283c, #28132a 55%, #150b1a);
  color: var(--text);
}

.panel {
  display: flex;
  flex-direction: column;
  gap: 1rem;
  padding-top: 1.5rem;
}

h1 {
  margin: 0;
  color: var(--gold);
  font-size: 2.1rem;
  font-weight: 400;
  line-height: 1.05;
}

h1 small {
  display: block;
  color: inherit;
  font-size: 0.55em;
  font-style: italic;
}

/* The offer takes the title's place, since no other button can ever be there. It's no wider than
   the title, which keeps it clear of a dialog's buttons. */
.masthead {
  top: 0.5rem;
  z-index: 1;
  display: grid;
}

.masthead > * {
  grid-area: 1 / 1;
}

.masthead:has(.offer) {
  position: sticky;
}

.masthead:has(.offer) h1 {
  color: transparent;
}

.offer {
  gap: 0.6rem;
  width: 12rem;
  height: auto;
  padding-block: 0;
  border: 0;
  background: var(--paper);
  box-shadow: 0 0 1rem rgb(236 200 120 / 0.6);
  color: var(--rust);
  font-size: 1.2rem;
  font-weight: 700;
  line-height: 1.1;
  text-align: start;
  white-space: normal;
}

.offer:hover {
  background: var(--cream);
}

.stage {
  position: sticky;
  top: 0;
  align-self: start;
}

.stage p {
  max-width: 36rem;
  margin: 0 auto;
  color: var(--dim);
  line-height: 1.3;
  text-align: center;
  text-wrap: balance;
}

.stage .spent {
  visibility: hidden;
}

.stage b,
.help b {
  color: var(--gold);
}

canvas {
  display: block;
  width: 100%;
  aspect-ratio: 1;
  cursor: crosshair;
  touch-action: none;
  user-select: none;
}

h2 {
  display: flex;
  align-items: baseline;
  justify-content: space-between;
  gap: 0.5rem;
  margin: 0 0 0.5rem;
  padding-bottom: 0.3rem;
  border-bottom: 1px solid var(--rule);
  color: var(--gold);
  font-size: 1.2rem;
  font-weight: 400;
  letter-spacing: 0;
}

h2 small {
  color: var(--dim);
  font-size: 0.9rem;
  font-style: italic;
}

button {
  font-size: 1rem;
}

/* The controls. */
.controls fieldset {
  display: grid;
  grid-template-columns: 1fr 2.1rem;
  align-items: center;
  gap: 0.2rem;
  margin: 0 0 0.6rem;
  padding: 0;
  border: 0;
}

.controls label {
  display: grid;
  grid-template-columns: 2.8rem 1fr;
  align-items: center;
  font-size: 1rem;
}

/* Roll and Catch have the right half and the outcome's button the left. So however the page scrolls
   when one replaces another, a click that's meant for the first can't land on the second. */
.controls button,
.outcome button {
  display: flex;
  width: calc(50% - 0.25rem);
  height: auto;
  padding: 0.3rem 0.5rem;
  line-height: 1.25;
  white-space: normal;
}

.controls button {
  margin-inline-start: auto;
}

.catch {
  margin-top: 0.4rem;
  background: var(--red);
  color: var(--cream);
}

.catch[aria-disabled="false"]:hover {
  background: #c22d20;
}

.controls input {
  grid-column: 2;
  min-width: 0;
}

.figure {
  color: var(--gold);
  font-variant-numeric: tabular-nums lining-nums;
  text-align: end;
}

.foreseen {
  min-height: 2.5em;
  margin: 0.5rem 0 0;
  color: #8fd6d4;
  font-size: 0.95rem;
  line-height: 1.25;
  text-align: center;
}

.foreseen strong {
  display: block;
  color: #ff9fc6;
}

/* The caller, and the lists of symbols. */
.caller h2 {
  flex-wrap: wrap;
  row-gap: 0;
}

.caller p {
  margin: 0;
  font-size: 1.05rem;
  font-style: italic;
  line-height: 1.35;
}

.sign {
  flex: none;
  width: 1.9rem;
  height: 1.9rem;
  fill: none;
  stroke: currentColor;
  stroke-width: 2.6;
  stroke-linecap: round;
  stroke-linejoin: round;
}

.symbols ul {
  display: grid;
  gap: 0.35rem;
  margin: 0;
  padding: 0;
}

.symbols li {
  display: grid;
  grid-template-columns: auto 1fr auto;
  column-gap: 0.6rem;
}

.chosen {
  --tint: var(--ember);
}

.others {
  --tint: var(--cool);
}

.symbols .sign {
  grid-row: span 2;
  color: var(--tint);
}

/* Twelve symbols have to fit on a laptop's screen. So in any layout, a low window has closer rows,
   and a low or narrow one has smaller signs. */
@media (height <= 48rem) {
  .symbols ul {
    row-gap: 0.2rem;
    line-height: 1.3;
  }
}

@media (height <= 48rem), (width <= 62rem) {
  .symbols .sign {
    width: 1.5rem;
    height: 1.5rem;
  }
}

.degrees {
  color: var(--dim);
  font-variant-numeric: tabular-nums lining-nums;
}

.singed .degrees {
  color: var(--tint);
  font-style: italic;
}

.gauge {
  grid-column: 2 / 4;
  height: 3px;
  background: rgb(255 255 255 / 0.1);
}

.gauge span {
  display: block;
  height: 100%;
  background: var(--tint);
}

.singed .gauge {
  box-shadow: 0 0 8px var(--tint);
}

/* A symbol's place in the order is a square tag, here as on the paper. The one that's due is solid. */
.tag {
  padding: 0 0.25em;
  border: 1px solid;
  color: var(--ember);
  font-size: 0.85em;
  font-variant-numeric: lining-nums;
  font-weight: 700;
  white-space: nowrap;
}

.due .tag {
  border-color: var(--paper);
  background: var(--red);
  color: var(--cream);
}

/* The fortune's card. */
.fortune {
  align-self: start;
  padding: 0.9rem 1rem 1rem;
  border-radius: 3px;
  outline: 1px solid rgb(120 70 30 / 0.35);
  outline-offset: -6px;
  background: var(--paper);
  box-shadow: inset 0 0 1.5rem rgb(160 100 30 / 0.35), 0 0.5rem 1.5rem rgb(0 0 0 / 0.5);
  color: #33200f;
  line-height: 1.25;
}

.fortune h2 {
  justify-content: center;
  border-color: rgb(120 70 30 / 0.3);
  color: var(--rust);
  font-variant: small-caps;
}

.fortune ol {
  display: grid;
  gap: 0.5rem;
  margin: 0;
  padding: 0;
}

.fortune li {
  display: flex;
  align-items: center;
  gap: 0.6rem;
  --ink: #96220f;
}

.fortune .stray {
  --ink: #27467a;
}

.fortune b,
.fortune .sign {
  color: var(--ink);
}

.fortune p {
  margin: 0.5rem 0 0;
  font-style: italic;
  text-align: center;
}

.fortune button {
  width: 100%;
  margin-top: 0.5rem;
  color: var(--rust);
}

.fortune button:hover {
  background: rgb(120 70 30 / 0.15);
}

.advice {
  font-size: 1.2rem;
}

.unwritten {
  color: #6d5535;
}

/* The outcome, and its seals. */
.outcome ul {
  display: grid;
  gap: 0.3rem;
  margin: 0 0 0.7rem;
  padding: 0;
}

.outcome p {
  margin: 0 0 0.7rem;
}

.outcome blockquote {
  margin: 0 0 0.7rem;
  padding: 0 0 0 0.7rem;
  border-inline-start: 2px solid var(--gold);
  color: var(--text);
  font-style: italic;
  line-height: 1.25;
}

.outcome cite {
  display: block;
  color: var(--gold);
  font-size: 0.9rem;
  font-style: normal;
}

.outcome li {
  display: flex;
  align-items: center;
  gap: 0.6rem;
  line-height: 1.2;
}

.seal {
  display: grid;
  flex: none;
  place-items: center;
  width: 1.7rem;
  height: 1.7rem;
  border: 1px dashed #85707f;
  border-radius: 50%;
  color: transparent;
}

.seal.earned {
  border: 0;
  background: radial-gradient(circle at 35% 30%, #e0503a, #8c1a12);
  box-shadow: inset 0 0 0 3px rgb(90 10 5 / 0.45), 0 1px 3px #000;
  color: #ffd98a;
}

/* The menu, and its dialogs. */
.menu {
  margin-top: auto;
  display: grid;
  grid-template-columns: 1fr 1fr;
}

.menu button {
  justify-content: start;
  padding-inline: 0.4rem;
  color: var(--text);
}

.menu button:hover,
.caller-list button:enabled:hover {
  background: rgb(255 255 255 / 0.08);
}

dialog {
  width: 36rem;
  border: 1px solid var(--rule);
  background: #28152c;
  color: var(--text);
}

dialog h2 {
  align-items: center;
  font-size: 1.5rem;
}

.caller-list {
  display: grid;
  gap: 0.4rem;
  margin: 0;
  padding: 0;
  list-style: none;
}

.caller-list li {
  display: grid;
  grid-template-columns: 1fr 1fr;
  gap: 0.15rem 0.4rem;
  margin: 0;
}

.caller-list h3 {
  grid-column: 1 / 3;
  margin: 0;
  font-size: 1.05rem;
  font-weight: 400;
}

.caller-list button {
  display: grid;
  grid-template-columns: 1fr auto;
  align-items: center;
  gap: 0.15rem;
  padding: 0.25rem 0.4rem;
  border: 1px solid var(--rule);
  border-radius: var(--radius);
  color: var(--dim);
  font-size: 0.9rem;
  line-height: 1.1;
  text-align: start;
}

/* A closed visit isn't dimmed, since it has something to say. */
.caller-list button:disabled {
  border-style: dashed;
  opacity: 1;
}

.caller-list small,
.wishes {
  grid-column: 1 / 3;
  font-style: italic;
}

.caller-list .sign,
.caller-list .seal {
  width: 1.25rem;
  height: 1.25rem;
}

.wishes,
.seals {
  display: flex;
  gap: 0.15rem;
  color: var(--ember);
}

.help p {
  margin: 0 0 0.7rem;
  line-height: 1.35;
}

.wish-form p {
  margin: 0;
}

.choices {
  display: grid;
  grid-template-columns: 1fr 1fr;
  gap: 0.35rem;
}

.choices button {
  position: relative;
  justify-content: start;
  display: flex;
  align-items: center;
  gap: 0.6rem;
  padding: 0.35rem 0.5rem;
  border: 1px solid var(--rule);
  border-radius: var(--radius);
  line-height: 1.2;
  text-align: start;
}

/* Neither a tag nor the line that lists the order moves the buttons when it appears. */
.choices .tag {
  position: absolute;
  inset: 0.2rem 0.2rem auto auto;
  font-size: 0.75rem;
}

.wish-form [role="status"] {
  position: static;
  min-height: 1lh;
  color: var(--ember);
}

.choices small {
  display: block;
  color: var(--dim);
  font-style: italic;
}

.choices [aria-pressed="true"] {
  border-color: var(--ember);
  background: rgb(255 148 71 / 0.15);
  color: var(--ember);
}

@keyframes burn-in {
  from {
    opacity: 0;
    filter: blur(4px);
  }
}

@media (prefers-reduced-motion: no-preference) {
  .fortune li,
  .advice {
    animation: burn-in 0.9s;
  }
}

/* The small layouts, which fit the table, the chosen symbols and the buttons on one screen.

   A window is small if it's at most 62rem (992px) wide or 30rem (480px) high. It then gets the
   three blocks in just one of these rows, and no two of them set the same property of a selector.

   Shape                        Size                       Blocks                   Such as
   Landscape, and at least      Over 52rem (832px) wide    SMALL SIDEWAYS ROOMY     844 by 390
   40rem (640px) wide           Up to 52rem wide           SMALL SIDEWAYS CRAMPED   640 by 360
   Any other                    From 50rem (800px) high    SMALL UPRIGHT TALL       390 by 800
                                Under 50rem high           SMALL UPRIGHT SHORT      360 by 640 */

/* SMALL has smaller print, and a low masthead. */
@media (width <= 62rem), (height <= 30rem) {
  :root {
    --masthead: 2.75rem;
    --least-table: 17.5rem;
    scroll-padding-top: var(--masthead);
  }

  /* Dialogs stop short of the offer's place. */
  dialog {
    max-height: calc(100dvh - 2 * var(--masthead));
    padding: 1rem;
  }

  .masthead {
    top: 0;
    align-content: center;
    height: var(--masthead);
  }

  .offer {
    width: 100%;
    min-height: 2.25rem;
  }

  h1 {
    font-size: 1.6rem;
  }

  h2 {
    margin-bottom: 0.25rem;
    padding-bottom: 0.1rem;
  }

  .caller p {
    font-size: 0.95rem;
    line-height: 1.2;
  }

  .outcome .seal {
    width: 1.3rem;
    height: 1.3rem;
  }

  .foreseen {
    font-size: 0.9rem;
    line-height: 1.15;
  }

  /* Stet's notice of a failed save comes up as a roll begins, so it keeps to a spare corner. */
  #notices {
    margin: 0;
    padding: 0 0.5rem;
    font-size: 0.875rem;
    line-height: 1.2;
  }

  #notices p {
    flex-wrap: wrap;
    gap: 0.25rem 1rem;
    margin-block: 0.4rem;
  }
}

/* SIDEWAYS keeps the three columns, and gives the table all the height that it can. */
@media (width >= 40rem) and (height <= 30rem),
  (40rem <= width <= 62rem) and (orientation: landscape) {
  /* The notice is outside the parlor, and needs these too. */
  :root {
    /* Two panels of 12rem, two gaps of 0.25rem and two margins of 0.75rem. */
    --beside-small-table: 26rem;
    --small-table: min(100svh, max(var(--least-table), 100vw - var(--beside-small-table)));
  }

  .parlor {
    grid-template-columns: minmax(0, 19rem) var(--small-table) minmax(0, 19rem);
    column-gap: 0.25rem;
    padding-inline: 0.75rem;
  }

  #notices {
    inset: auto 0.5rem 0.5rem auto;
    width: min(19rem, (100% - var(--small-table)) / 2 - 0.75rem);
  }

  .panel {
    gap: 0.4rem;
    padding-top: 0;
  }

  .controls,
  .outcome {
    padding-top: 0.6rem;
  }

  .offer {
    font-size: 1rem;
  }

  .foreseen {
    margin-top: 0.25rem;
  }

  .menu button {
    gap: 0.25rem;
    padding-inline: 0.15rem;
    font-size: 0.9rem;
  }
}

/* ROOMY has panels that are wide enough for the usual small print. */
@media (width > 52rem) and (height <= 30rem),
  (52rem < width <= 62rem) and (orientation: landscape) {
  h2 {
    font-size: 1.05rem;
  }

  .symbols li {
    font-size: 0.9rem;
  }
}

/* CRAMPED has smaller print still, and puts the caller's words below the chosen symbols. */
@media (40rem <= width <= 52rem) and (orientation: landscape) {
  .caller {
    display: contents;
  }

  .caller p,
  .spared {
    order: 1;
  }

  h2 {
    flex-wrap: wrap;
    row-gap: 0;
    font-size: 1rem;
  }

  .symbols li {
    column-gap: 0.25rem;
    font-size: 0.875rem;
  }

  .menu button,
  .fortune button {
    height: auto;
    line-height: 1.1;
    text-align: start;
    white-space: normal;
  }
}

/* UPRIGHT deals the two panels into one column round the table. TALL and SHORT each set
   --above-and-below, which is the height of all else that has to be in sight. */
@media (width <= 62rem) and (orientation: portrait), (width <= 39.99rem) {
  .parlor {
    grid-template-columns: minmax(0, 42rem);
    align-content: start;
    row-gap: 0.4rem;
    padding-inline: 0.75rem;
  }

  /* Roll and Catch have the right half, however the page is scrolled. */
  #notices {
    inset: auto auto 0.5rem 0.5rem;
    width: calc(50% - 0.75rem);
  }

  .panel,
  .stage {
    display: contents;
  }

  /* Any button can scroll to the top of the window, so the title stays there to keep the offer's
     place. */
  .masthead {
    position: sticky;
    margin-inline: -0.75rem;
    padding-inline: 0.75rem;
    background: #472337;
  }

  h1 small {
    display: inline;
    font-size: 0.75em;
  }

  h2 {
    font-size: 1.05rem;
  }

  canvas {
    max-width: min(
      100svh - var(--masthead),
      max(var(--least-table), 100svh - var(--above-and-below))
    );
    margin-inline: auto;
  }

  .stage p {
    order: 1;
  }

  .fortune {
    order: 2;
    margin-block: 0.5rem;
  }

  .spared,
  .menu {
    order: 3;
  }

  .stage .spent {
    display: none;
  }

  .symbols .others {
    grid-template-columns: 1fr 1fr;
    column-gap: 1rem;
  }

  /* The chosen symbols stand in one row, in their order. */
  .symbols .chosen {
    grid-auto-columns: minmax(0, 1fr);
    grid-auto-flow: column;
    column-gap: 0.4rem;
    font-size: 0.875rem;
    line-height: 1.15;
  }

  .symbols .chosen li {
    grid-template-columns: auto 1fr;
    align-items: center;
    column-gap: 0.15rem;
  }

  .chosen .name {
    grid-area: 1 / 1 / 2 / 3;
  }

  .chosen .tag {
    display: block;
    width: fit-content;
  }

  .symbols .chosen .sign {
    grid-row: auto;
    width: 1.25rem;
    height: 1.25rem;
  }

  .chosen .gauge {
    grid-column: 1 / 3;
  }

  .controls fieldset {
    row-gap: 0;
    margin-bottom: 0.25rem;
  }

  /* The crystal's words go beside the buttons, since there's no room for them below. */
  .controls {
    display: grid;
    grid-template-columns: 1fr 1fr;
    align-items: start;
    column-gap: 0.5rem;
  }

  .controls > :is(h2, fieldset) {
    grid-column: 1 / 3;
  }

  .controls button {
    grid-column: 2;
    width: 100%;
  }

  .foreseen {
    margin-top: 0;
    text-align: start;
  }
}

/* TALL has the caller's words above the table, and the sliders above the buttons. */
@media (width <= 62rem) and (orientation: portrait) and (height > 49.99rem) {
  .parlor {
    --above-and-below: 27rem;
  }

  .controls {
    grid-template-rows: auto auto auto 1fr;
  }

  .foreseen {
    grid-area: 3 / 1 / 5;
  }
}

/* SHORT puts both of those below the buttons. */
@media (width <= 62rem) and (orientation: portrait) and (height <= 49.99rem),
  (width <= 39.99rem) and (height <= 49.99rem) {
  .parlor {
    --above-and-below: 19.5rem;
  }

  .caller {
    display: contents;
  }

  .caller h2 {
    margin-bottom: 0;
  }

  .caller p {
    order: 1;
  }

  /* Catch's row has room for the crystal to say more without moving the sliders. */
  .controls {
    grid-template-rows: auto auto minmax(4rem, auto) auto;
  }

  .controls fieldset {
    grid-row: 4;
  }

  .foreseen {
    grid-area: 2 / 1 / 4;
  }
}
