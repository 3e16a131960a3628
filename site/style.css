/*
 * This has the colors, then the parts of the page, then the layouts, and last the toolbar.
 *
 * Every window gets just one layout. Sizes are in pixels.
 *
 *   Layout       Window                                    Gauges       Saved stages
 *   Wide         landscape, and 780 or more wide           at the left  over the sea, at the right
 *   Sideways     landscape, under 780 wide and 420 high    in a row     beside the sea
 *   Stacked      any other                                 in a row     under the sea
 *
 * In any layout, the heading shrinks under 420 high. The toolbar goes by sizes of its own, and has
 * a table of them.
 */
@import "stet/look";

@palette { color: #4cc9e8 }

:root {
  --font-sans: ui-rounded, "SF Pro Rounded", "Nunito", "Segoe UI", system-ui, sans-serif;
  --radius: 14px;

  /* This is the color at the bottom of the canvas, so the sea seems to go on behind the buttons. */
  --deep: #071a36;
  --frost: #eaf7ff;
  --mist: #9cc7e4;
  --panel: #0e2a50;
}

body {
  background: var(--deep);
}

/* ---- The parts of the page ---- */

.app {
  /* The look's gray surfaces are turned to sea blue. */
  --muted-foreground: var(--mist);
  --popover: var(--panel);
  --card: var(--panel);
  --border: rgb(160 220 255 / 0.22);

  display: grid;
  grid-template: "seascape" minmax(220px, 1fr) "shelf" max-content "toolbar" auto / minmax(0, 1fr);
  height: 100dvh;
  background: var(--deep);
  color: var(--frost);

  button.ghost:hover {
    background: rgb(120 190 255 / 0.2);
  }
}

.seascape {
  grid-area: seascape;
  position: relative;

  > canvas {
    position: absolute;
    width: 100%;
    height: 100%;
    cursor: crosshair;
    touch-action: none;
    outline-offset: -3px;

    &.pushing {
      cursor: grab;
    }

    &.moving {
      cursor: move;
    }
  }

  > header {
    position: absolute;
    inset: 8px 14px auto;
    display: grid;
    grid-template-columns: auto 1fr;
    column-gap: 8px;
    place-items: center start;
    pointer-events: none;
    user-select: none;
    text-shadow: 0 1px 8px #171d4d;

    button {
      pointer-events: auto;
    }
  }

  h1 {
    margin: 0;
    font-size: clamp(1.3rem, 3.2vw, 2rem);
    font-family: "Iowan Old Style", "Palatino Linotype", Palatino, Georgia, serif;
    font-style: italic;
    font-weight: 500;
  }
}

.caption {
  grid-column: 1 / -1;
  max-width: 46rem;
  margin: 2px 0 0;
  font-size: clamp(0.95rem, 1.7vw, 1.15rem);
  line-height: 1.3;
}

.gauges {
  position: absolute;
  inset: auto 0 4px;
  display: flex;
  gap: 10px;
  justify-content: space-evenly;
  margin: 0;
  text-align: center;
  pointer-events: none;
  user-select: none;
  text-shadow: 0 1px 6px var(--deep);

  dt {
    color: var(--mist);
    font-size: 0.8rem;
  }

  dd {
    margin: 0;
    font-size: 1.1rem;
    font-variant-numeric: tabular-nums;
    font-weight: 600;
    line-height: 1.15;
  }
}

.shelf {
  grid-area: shelf;
  display: flex;
  gap: 10px;
  margin: 0;
  padding: 6px 12px;
  overflow: auto;
  outline: none;
  list-style: none;
  scrollbar-width: thin;

  li {
    display: grid;
    flex: none;
    grid-template-columns: 1fr auto auto;
    align-items: center;
    width: 160px;
    margin: 0;
    overflow: hidden;
    border-radius: 12px;
    background: var(--panel);
    box-shadow: 0 0 0 1px rgb(170 230 255 / 0.3), 0 6px 16px rgb(3 10 28 / 0.4);
  }

  .open {
    grid-column: 1 / -1;
    padding: 0;
    border-radius: 0;
    outline-offset: -3px;
    cursor: pointer;
  }

  canvas {
    display: block;
    width: 100%;
  }

  p {
    margin: 0;
    padding: 5px 0 5px 10px;
    font-size: 0.85rem;
    line-height: 1.2;
  }

  small {
    display: block;
    color: var(--mist);
  }
}

.help {
  width: min(40rem, 100vw - 24px);
  background: var(--panel);

  p {
    color: inherit;
  }

  h2 {
    outline: none;
    font-size: 1.5rem;
  }

  dl {
    display: grid;
    grid-template-columns: repeat(auto-fit, minmax(15rem, 1fr));
    column-gap: 32px;
  }
}

.toasts {
  --toasts-inset: 96px 12px auto auto;
}

/* ---- The layouts ---- */

/* Wide. rules/camera.stet has this test too, to keep the berg clear of the gauges and the stages. */
@media (width >= 780px) and (orientation: landscape) {
  .seascape > header {
    inset: 16px 190px auto 24px;
  }

  .gauges {
    inset: auto auto 8px 24px;
    display: grid;
    grid-template-columns: none;
    justify-content: normal;
    text-align: start;

    dd {
      font-size: 1.4rem;
    }

    /* In a low window, one column would reach up into the sky. */
    @media (height < 560px) {
      grid-template-columns: auto auto;
      gap: 6px 14px;
    }
  }

  .shelf {
    z-index: 1;
    grid-area: seascape;
    flex-direction: column;
    place-self: start end;
    max-height: 100%;
    padding: 16px 20px;
  }

  .toasts {
    --toasts-inset: auto 200px 84px auto;
  }
}

/* Sideways. A small phone on its side has no height for a row of postcards. */
@media (width < 780px) and (height < 420px) and (orientation: landscape) {
  .app {
    grid-template: "seascape shelf" minmax(220px, 1fr) "toolbar toolbar" auto / minmax(0, 1fr) auto;
  }

  .shelf {
    flex-direction: column;
    padding: 8px;
  }

  .app:has(.shelf) .toasts {
    --toasts-inset: 96px 188px auto auto;
  }
}

/* Stacked. The postcards lie on their sides, to leave more height for the sea. */
@media (width < 780px) and (height >= 420px), (orientation: portrait) {
  .shelf {
    li {
      grid-template-columns: 76px auto auto auto;
      width: auto;
      padding-inline-end: 4px;
    }

    .open {
      grid-column: 1;
    }

    p {
      padding-inline-end: 6px;
    }
  }

  /* On a tablet the toolbar is one row, and notices go just above it. */
  .toasts {
    @media (width >= 780px) {
      --toasts-inset: auto 16px 84px auto;
    }
  }
}

/* In so low a window a drawing reaches up behind the heading, which shrinks and stands out. */
@media (height < 420px) {
  .seascape {
    > header {
      top: 4px;
      text-shadow: 0 0 2px #171d4d, 0 0 4px #171d4d;

      button {
        margin-block: -8px;
      }
    }

    h1 {
      font-size: 1.1rem;
    }
  }

  .caption {
    margin: 0;
    font-size: 0.85rem;
  }
}

/*
 * ---- The toolbar ----
 *
 * A window gets every row that it fits. They're in this order at the end of the rule.
 *
 *   Width          Height      What changes
 *   under 1000     any         Stand it up is only an icon.
 *   460 or more    under 560   Pen, Move and Rub out are only icons, and the samples close up.
 *   under 780      any         The tools get a row of their own, and the buttons are smaller.
 *   780 to 859,    any         While Lower it shows, it and Push and Melt are only words.
 *   or under 390
 *   under 360      any         The buttons are tighter, and the main one is only words.
 */
.toolbar {
  --button-padding: 0.86em;
  --button-text: 1rem;
  --words: 1;

  grid-area: toolbar;
  display: grid;
  grid-template-columns: minmax(max-content, 1fr) auto minmax(max-content, 1fr);
  gap: 8px 12px;
  align-items: center;
  padding: 10px 20px 16px;

  > :last-child {
    justify-self: end;
  }

  .middle {
    display: flex;
    flex-wrap: wrap;
    gap: 8px 20px;
    justify-content: center;
  }

  .group {
    display: flex;
    gap: 6px;
    align-items: center;
  }

  .samples > span {
    margin-inline-end: 4px;
  }

  button {
    min-width: 44px;
    min-height: 44px;
    border-radius: 22px;
    white-space: nowrap;
    font-size: var(--button-text);
  }

  .icon svg {
    width: 20px;
    height: 20px;
  }

  /*
   * Setting --words to 0 leaves a button with only its icon. The words are shrunk to nothing, and
   * not removed, so that a screen reader still has its name. The look sizes the icon and the gap
   * by the words, so the gap goes with them, and the icon needs a size of its own.
   */
  button:not(.icon) {
    padding-inline: calc(var(--words) * var(--button-padding));
    font-size: calc(var(--words) * var(--button-text));

    svg {
      min-width: calc((1 - var(--words)) * 20px);
      min-height: calc((1 - var(--words)) * 20px);
    }
  }

  button:not(.primary, .ghost) {
    border-color: rgb(160 220 255 / 0.22);
    background: rgb(120 190 255 / 0.1);

    &:hover {
      background: rgb(120 190 255 / 0.2);
    }
  }

  button.lower {
    color: #ffd9a0;
  }

  .tools button[aria-pressed="true"]:not(:disabled) {
    border-color: transparent;
    background: var(--frost);
    color: var(--deep);

    &.warm {
      background: linear-gradient(#ffd28a, #ff9d4d);
      box-shadow: 0 0 22px rgb(255 150 60 / 0.5);
    }
  }

  @media (width < 1000px) {
    .stand {
      --words: 0;
    }
  }

  /* A low window has no height for another row of buttons. */
  @media (width >= 460px) and (height < 560px) {
    .middle {
      column-gap: 10px;
    }

    .for-drawing {
      --words: 0;
    }

    .samples {
      --button-padding: 6px;
      --button-text: 0.9rem;

      > span {
        display: none;
      }
    }
  }

  @media (width < 780px) {
    --button-padding: 12px;
    --button-text: 0.9rem;

    grid-template-columns: auto 1fr;
    column-gap: 0;
    padding: 6px 8px 12px;

    .middle {
      grid-area: 1 / 1 / auto / -1;
      column-gap: 6px;
    }

    .group:not(.tools, .samples) {
      gap: 0;
    }

    button {
      min-width: 40px;
    }
  }

  /* Lower it would otherwise need a row of its own. */
  @media (780px <= width < 860px), (width < 390px) {
    .middle:has(.lower) button:not(.icon, .stand) svg {
      display: none;
    }
  }

  @media (width < 360px) {
    --button-padding: 8px;

    /* On a touch screen the look makes these wider than the row has room for. */
    button.icon {
      width: 40px;
    }

    .primary svg {
      display: none;
    }
  }
}
