@import "stet/look";

@palette { color: #4cc9e8 }

:root {
  --font-sans: ui-rounded, "SF Pro Rounded", "Nunito", "Segoe UI", system-ui, sans-serif;
  --radius: 14px;

  /* This is the color at the bottom of the canvas, so the sea seems to go on behind the buttons. */
  --deep: #071a36;
  --frost: #eaf7ff;
  --mist: #9cc7e4;
  --panel: #0e2a50;
}

/* The look's gray surfaces are turned to sea blue. */
.app {
  --muted-foreground: var(--mist);
  --popover: var(--panel);
  --card: var(--panel);
  --border: rgb(160 220 255 / 0.22);

  button.ghost:hover {
    background: rgb(120 190 255 / 0.2);
  }
}

body {
  background: var(--deep);
}

.app {
  display: grid;
  grid-template: "seascape" minmax(220px, 1fr) "shelf" max-content "toolbar" auto / minmax(0, 1fr);
  height: 100dvh;
  background: var(--deep);
  color: var(--frost);
}

.seascape {
  grid-area: seascape;
  position: relative;

  > canvas {
    position: absolute;
    width: 100%;
    height: 100%;
    cursor: crosshair;
    touch-action: none;
    outline-offset: -3px;

    &.pushing {
      cursor: grab;
    }

    &.moving {
      cursor: move;
    }
  }

  > header {
    position: absolute;
    inset: 16px 24px auto;
    display: grid;
    grid-template-columns: auto 1fr;
    column-gap: 8px;
    place-items: center start;
    pointer-events: none;
    user-select: none;
    text-shadow: 0 1px 8px #171d4d;

    button {
      pointer-events: auto;
    }
  }

  h1 {
    margin: 0;
    font-size: clamp(1.3rem, 3.2vw, 2rem);
    font-family: "Iowan Old Style", "Palatino Linotype", Palatino, Georgia, serif;
    font-style: italic;
    font-weight: 500;
  }
}

.caption {
  grid-column: 1 / -1;
  max-width: 46rem;
  margin: 2px 0 0;
  font-size: clamp(0.95rem, 1.7vw, 1.15rem);
  line-height: 1.3;
}

.gauges {
  position: absolute;
  bottom: 8px;
  left: 24px;
  display: grid;
  grid-template-columns: none;
  gap: 10px;
  margin: 0;
  pointer-events: none;
  user-select: none;
  text-shadow: 0 1px 6px var(--deep);

  dt {
    color: var(--mist);
    font-size: 0.8rem;
  }

  dd {
    margin: 0;
    font-size: 1.4rem;
    font-variant-numeric: tabular-nums;
    font-weight: 600;
    line-height: 1.15;
  }
}

.toolbar {
  grid-area: toolbar;
  display: grid;
  grid-template-columns: minmax(max-content, 1fr) auto minmax(max-content, 1fr);
  gap: 8px 12px;
  align-items: center;
  padding: 10px 20px 16px;

  > :last-child {
    justify-self: end;
  }

  .middle {
    display: flex;
    flex-wrap: wrap;
    gap: 8px 20px;
    justify-content: center;
  }

  .group {
    display: flex;
    gap: 6px;
    align-items: center;
  }

  button {
    min-width: 44px;
    min-height: 44px;
    border-radius: 22px;
    white-space: nowrap;
    font-size: 1rem;
  }

  button:not(.primary, .ghost) {
    border-color: rgb(160 220 255 / 0.22);
    background: rgb(120 190 255 / 0.1);

    &:hover {
      background: rgb(120 190 255 / 0.2);
    }
  }

  button.lower {
    color: #ffd9a0;
  }

  .icon svg {
    width: 20px;
    height: 20px;
  }

  .samples > span {
    margin-inline-end: 4px;
  }
}

.toolbar .tools button[aria-pressed="true"]:not(:disabled) {
  border-color: transparent;
  background: var(--frost);
  color: var(--deep);

  &.warm {
    background: linear-gradient(#ffd28a, #ff9d4d);
    box-shadow: 0 0 22px rgb(255 150 60 / 0.5);
  }
}

.shelf {
  grid-area: shelf;
  display: flex;
  gap: 10px;
  margin: 0;
  padding: 6px 12px;
  overflow: auto;
  outline: none;
  list-style: none;
  scrollbar-width: thin;

  li {
    display: grid;
    flex: none;
    grid-template-columns: 1fr auto auto;
    align-items: center;
    width: 160px;
    margin: 0;
    overflow: hidden;
    border-radius: 12px;
    background: var(--panel);
    box-shadow: 0 0 0 1px rgb(170 230 255 / 0.3), 0 6px 16px rgb(3 10 28 / 0.4);
  }

  .open {
    grid-column: 1 / -1;
    padding: 0;
    border-radius: 0;
    outline-offset: -3px;
    cursor: pointer;
  }

  canvas {
    display: block;
    width: 100%;
  }

  p {
    margin: 0;
    padding: 5px 0 5px 10px;
    font-size: 0.85rem;
    line-height: 1.2;
  }

  small {
    display: block;
    color: var(--mist);
  }
}

.help {
  width: min(40rem, 100vw - 24px);
  background: var(--panel);

  p {
    color: inherit;
  }

  h2 {
    outline: none;
    font-size: 1.5rem;
  }

  dl {
    display: grid;
    grid-template-columns: repeat(auto-fit, minmax(15rem, 1fr));
    column-gap: 32px;
  }
}

.toasts {
  --toasts-inset: auto 16px 84px auto;
}

/* rules/camera.stet keeps the berg clear of the gauges and the album, and has this rule too. */
@media (width >= 780px) and (orientation: landscape) {
  .seascape > header {
    right: 190px;
  }

  .shelf {
    z-index: 1;
    grid-area: seascape;
    flex-direction: column;
    place-self: start end;
    max-height: 100%;
    padding: 16px 20px;
  }

  .toasts {
    --toasts-inset: auto 200px 84px auto;
  }
}

/* On a phone that's on its side, one column of gauges would reach up into the sky. */
@media (width >= 780px) and (height < 560px) {
  .gauges {
    grid-template-columns: auto auto;
    gap: 6px 14px;
  }
}

/* A low window has no height for another row of buttons, so the drawing tools lose their words. */
@media (width >= 460px) and (height < 560px) {
  .toolbar {
    .middle {
      column-gap: 10px;
    }

    .for-drawing button {
      gap: 0;
      padding-inline: 0;
      font-size: 0;
    }

    .for-drawing svg {
      width: 20px;
      height: 20px;
    }

    .samples > span {
      display: none;
    }

    .samples button {
      padding-inline: 6px;
      font-size: 0.9rem;
    }
  }
}

@media (width < 780px), (orientation: portrait) {
  .seascape > header {
    inset: 8px 14px auto;
  }

  .gauges {
    inset: auto 0 4px;
    display: flex;
    justify-content: space-evenly;
    text-align: center;

    dd {
      font-size: 1.1rem;
    }
  }
}

/* The postcards lie on their sides, to leave more height for the sea. */
@media (width < 780px) and (height >= 420px), (orientation: portrait) {
  .shelf {
    li {
      grid-template-columns: 76px auto auto auto;
      width: auto;
      padding-inline-end: 4px;
    }

    .open {
      grid-column: 1;
    }

    p {
      padding-inline-end: 6px;
    }
  }
}

@media (width < 780px) {
  .toolbar {
    grid-template-columns: auto 1fr;
    column-gap: 0;
    padding: 6px 8px 12px;

    > :nth-child(2) {
      grid-area: 1 / 1 / auto / -1;
      column-gap: 6px;
    }

    .group:not(.tools, .samples) {
      gap: 0;
    }

    button {
      min-width: 40px;
      padding-inline: 12px;
      font-size: 0.9rem;
    }

    button.icon {
      padding-inline: 0;
    }
  }

  .toasts {
    --toasts-inset: 96px 12px auto auto;
  }
}

/* A small phone on its side has no height for a row of postcards, so they stand beside the sea. */
@media (width < 780px) and (height < 420px) and (orientation: landscape) {
  .app {
    grid-template: "seascape shelf" minmax(220px, 1fr) "toolbar toolbar" auto / minmax(0, 1fr) auto;
  }

  .shelf {
    flex-direction: column;
    padding: 8px;
  }

  .app:has(.shelf) .toasts {
    --toasts-inset: 96px 188px auto auto;
  }
}

/* In so low a window a drawing reaches up behind the heading, which shrinks and stands out. */
@media (height < 420px) {
  .seascape {
    > header {
      top: 4px;
      text-shadow: 0 0 2px #171d4d, 0 0 4px #171d4d;

      button {
        margin-block: -8px;
      }
    }

    h1 {
      font-size: 1.1rem;
    }
  }

  .caption {
    margin: 0;
    font-size: 0.85rem;
  }
}

@media (width < 360px) {
  .toolbar {
    button {
      padding-inline: 8px;
    }

    /* On a touch screen the look makes these wider than the row has room for. */
    button.icon {
      width: 40px;
    }

    .primary svg {
      display: none;
    }
  }
}

/* Stand it up shows only its icon, unless there's room for its words in the same row. */
@media (width < 1000px) {
  .toolbar button.stand {
    gap: 0;
    padding-inline: 0;
    font-size: 0;

    svg {
      width: 20px;
      height: 20px;
    }
  }
}

/* At these widths, Lower it only fits that row if the buttons with words lose their icons. */
@media (width < 390px), (780px <= width < 860px) {
  .toolbar .middle:has(.lower) button:not(.icon, .stand) svg {
    display: none;
  }
}
