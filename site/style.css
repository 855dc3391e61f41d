/*
 * A window gets one of four layouts. The plain rules make the column, and each of the others has one
 * block at the end of this file. No window matches two of those blocks.
 *
 *   wide       over 860px wide and over 500px high     The desk is beside the stage.
 *   upright    up to 500px wide, and no less high      The stage sticks to the top.
 *   sideways   540px wide or more, up to 500px high    The stage is fixed at the left.
 *   column     any other window                        It all scrolls together.
 */
@import "stet/look";

@palette { color: #e7b955; gray: warm }

:root {
  --font-heading: "Iowan Old Style", "Palatino Linotype", Palatino, Georgia, "Liberation Serif", serif;
  --brass-rgb: 231 185 85;
  --brass: rgb(var(--brass-rgb));
  --brass-edge: rgb(var(--brass-rgb) / 0.35);
  --cream-rgb: 255 246 227;
  --cream: rgb(var(--cream-rgb));
  --ink: #24101a;
  --mint: #9be88c;
  --night: #150910;
  --tan: #d9bfae;
  --velvet: #9c1730;
  --wood: #5b3117;
}

html {
  background: var(--night);
}

body {
  min-height: 100dvh;
  background: radial-gradient(ellipse 90% 80% at 35% 45%, #3b1522, var(--night)) fixed;
  color: var(--cream);
}

.theater {
  display: grid;
  gap: 10px;
  max-width: 640px;
  margin-inline: auto;
  padding: 10px;
  background: none;
}

.marquee {
  display: flex;
  flex-wrap: wrap;
  align-items: center;
  gap: 8px;
  min-height: 68px;
}

.marquee h1 {
  margin: 0 auto 0 0;
  color: var(--brass);
  font-size: 1.5rem;
  line-height: 1;
  letter-spacing: 0.12em;
  text-transform: uppercase;
  text-shadow: 0 0 22px rgb(var(--brass-rgb) / 0.45);
}

.marquee h1 span {
  display: block;
  color: var(--cream);
  font-size: 0.62em;
  font-style: italic;
  font-weight: 400;
  letter-spacing: 0.06em;
  white-space: nowrap;
  text-transform: none;
}

.theater > main {
  display: flex;
  flex-direction: column;
  gap: 14px;
}

/* A finger can't scroll the page by the stage, so all of it has to fit in the window. */
#stage {
  width: 100%;
  max-width: calc(100svh - 16px);
  height: auto;
  margin-inline: auto;
  border-radius: 18px;
  box-shadow: 0 0 0 3px var(--wood), 0 18px 50px rgb(0 0 0 / 0.6);
  touch-action: none;
  user-select: none;
}

#stage.pointing {
  cursor: pointer;
}

.desk {
  display: flex;
  flex-direction: column;
  gap: 12px;
}

.desk h2 {
  font-family: var(--font-heading);
  font-size: 1.5rem;
}

.desk hgroup p {
  color: var(--tan);
  font-style: italic;
}

.desk > header {
  display: flex;
  align-items: center;
  justify-content: space-between;
  gap: 16px;
}

.supplies {
  display: flex;
  gap: 8px;
  margin: 0;
}

.supplies div {
  display: flex;
  flex-direction: column-reverse;
  min-width: 64px;
  padding: 5px 8px;
  border: 1px solid var(--brass-edge);
  border-radius: 10px;
  background: rgb(0 0 0 / 0.3);
  text-align: center;
}

.supplies dt {
  color: var(--tan);
  font-size: 0.72rem;
  letter-spacing: 0.08em;
  text-transform: uppercase;
}

.supplies dd {
  margin: 0;
  color: var(--brass);
  font-size: 1.6rem;
  font-weight: 700;
  font-variant-numeric: tabular-nums;
  line-height: 1.15;
}

.lane-card {
  display: flex;
  flex-wrap: wrap;
  justify-content: space-between;
  gap: 0 14px;
  padding: 5px 12px;
  border: 1px solid var(--brass-edge);
  border-radius: 10px;
  list-style: none;
}

.lane-card li {
  margin: 0;
}

.lane-card,
.worth {
  margin: 0;
  color: var(--tan);
}

:is(.lane-card, .worth) b {
  color: var(--brass);
}

.in-play {
  display: flex;
  flex-wrap: wrap;
  align-items: center;
  gap: 8px 14px;
}

.in-play:empty {
  display: none;
}

/* A finger can press the gaps above and below it too, so it needs no more room than a line of text. */
.mirror {
  margin: -8px 0 -8px auto;
  padding-block: 8px;
}

.notice {
  display: flex;
  flex: none;
  align-items: center;
  justify-content: space-between;
  gap: 10px;
  min-height: 4.1rem;
  padding: 8px 14px;
  border-radius: 10px;
  background: rgb(var(--cream-rgb) / 0.08);
  font-size: 1.02rem;
  line-height: 1.35;
}

.notice p {
  margin: 0;
}

.final-score {
  margin-top: 4px;
  color: var(--brass);
}

.notice button {
  flex: none;
  color: var(--brass);
}

.moves {
  display: flex;
  flex-wrap: wrap;
  gap: 8px;
}

.moves button {
  flex: 1 1 auto;
  min-height: 42px;
}

.moves button:not(.primary) {
  background: #4b2232;
}

.moves button:not(.primary):enabled:hover {
  background: #632c42;
}

/* The buttons go by the room that they have, whatever the layout. A phone's are smaller. */
@media (width <= 500px) or (height <= 500px) {
  .moves {
    gap: 5px;
  }

  .moves button {
    gap: 4px;
    padding-inline: 6px;
    font-size: 0.85rem;
  }
}

/* Without their icons, they fit one row of the narrowest phones. */
@media (width <= 359px) {
  .moves svg {
    display: none;
  }
}

.tools {
  display: flex;
}

.tools > button {
  width: 40px;
  height: 40px;
  color: var(--cream);
}

.tools > button svg {
  width: 22px;
  height: 22px;
}

.steps {
  display: grid;
  gap: 10px;
  margin: 14px 0 0;
  padding-left: 1.5em;
  font-size: 1rem;
  line-height: 1.4;
}

.steps li {
  margin: 0;
}

.steps li::marker {
  font-weight: 700;
}

.sheet .steps :is(strong, li::marker) {
  color: var(--velvet);
}

dialog {
  background: #2b121d;
}

dialog.help {
  width: min(40rem, 100vw - 24px);
  max-width: none;
}

.help :is(h2, h3) {
  margin-bottom: 0;
  outline: none;
  color: var(--brass);
  font-family: var(--font-heading);
}

.help dl.shortcuts {
  display: grid;
  grid-template-columns: repeat(auto-fill, minmax(11.5rem, 1fr));
  gap: 0 1.2rem;
  margin-bottom: 1rem;
  font-size: 0.85rem;
}

[role="tooltip"] {
  border: 1px solid rgb(var(--brass-rgb) / 0.5);
  background: var(--ink);
  color: var(--cream);
}

/* Wide. The desk is as tall as the stage, and its score sheet scrolls by itself. */
@media (width > 860px) and (height > 500px) {
  :root {
    --wide-stage: clamp(420px, min(100dvh - 124px, 54vw), 820px);
  }

  .theater {
    gap: 16px;
    max-width: calc(var(--wide-stage) + 620px);
    padding: 16px 24px;
  }

  .marquee {
    flex-wrap: nowrap;
    gap: 20px;
  }

  .marquee h1 {
    font-size: 2.1rem;
  }

  .theater > main {
    display: grid;
    grid-template-columns: var(--wide-stage) minmax(0, 1fr);
    gap: 28px;
  }

  .desk {
    height: var(--wide-stage);
  }
}

/* Upright. The stage stays in view, so that a box on the score sheet can be seen on the curtain. */
@media (width <= 500px) and (orientation: portrait) {
  :root {
    /* A short phone has a smaller stage, which leaves room for the switch, a long notice and Guess. */
    --upright-stage: clamp(200px, 100svh - 260px, 100vw - 20px);

    /* The focus is scrolled to below the stage, and not under it. */
    scroll-padding-top: calc(var(--upright-stage) + 20px);
  }

  #stage {
    --wing-width: calc(50vw - var(--upright-stage) / 2 + 18px);

    position: sticky;
    top: 4px;
    z-index: 1;
    max-width: var(--upright-stage);

    /* The wings hide what scrolls behind and beside the stage, and stop short of the strip, 10px above. */
    box-shadow:
      0 0 0 3px var(--wood),
      var(--wing-width) 0 0 8px var(--night),
      calc(-1 * var(--wing-width)) 0 0 8px var(--night);
  }
}

/* Sideways. The stage stays at the left, and all else scrolls beside it. */
@media (width >= 540px) and (height <= 500px) {
  :root {
    --sideways-stage: min(100svh - 16px, 100vw - 330px);
  }

  .theater {
    gap: 6px;
    max-width: calc(var(--sideways-stage) + 600px);
    margin-inline: 0;
    padding: 4px 10px 8px calc(var(--sideways-stage) + 20px);
  }

  .marquee {
    gap: 0 8px;
  }

  .marquee h1,
  .desk h2 {
    font-size: 1.2rem;
  }

  .theater > main {
    display: block;
  }

  #stage {
    position: fixed;
    top: calc((100svh - var(--sideways-stage)) / 2);
    left: 8px;
    width: var(--sideways-stage);
    box-shadow: 0 0 0 3px var(--wood);
  }

  .desk {
    gap: 8px;
  }
}
