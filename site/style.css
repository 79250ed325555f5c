@import "stet/look";

@palette { color: #e8341c; gray: warm }

:root {
  --lacquer: #120a0e;
  --gold: #ffc94d;
  --cream: #fff3d6;
  --font-sans: "Palatino Linotype", Palatino, Georgia, serif;
  --font-heading: var(--font-sans);
}

html, body { margin: 0; background: var(--lacquer); }

/* ## The page, which has the picture and the panel. The layouts at the end rearrange them. */

main {
  --margin: 12px;
  --bottom-margin: 8px;
  --panel-gap: 14px;

  /* The height that is set aside for the panel: what one row takes in the usual font, and a bit more. */
  --panel-allowance: 53px;

  /* The world is twice as wide as it's high, so a picture that's any wider would cut off the sky. */
  --spare-height: calc(100dvh - var(--margin) - var(--panel-gap) - var(--panel-allowance) - var(--bottom-margin));
  --stage-max-width: calc(2 * var(--spare-height));
  --stage-max-height: none;

  /* This keeps the panel about as wide as the picture. */
  --page-width: calc(var(--stage-max-width) + 2 * var(--margin));

  display: flex;
  flex-direction: column;
  align-items: center;
  justify-content: center;
  box-sizing: border-box;
  gap: var(--panel-gap);
  height: 100dvh;
  min-height: 20rem;
  max-width: var(--page-width);
  margin: 0 auto;
  padding: var(--margin) var(--margin) var(--bottom-margin);
  color: var(--cream);
  background: var(--lacquer);
}

/* Wherever the panel is under the picture, a long window shows the whole clearing, even if that
   leaves some of the window bare. */
@media (aspect-ratio >= 3/2) {
  main { --stage-max-height: calc((100vw - 2 * var(--margin)) / 2); }
}

/* ## The picture */

/* The stage is the room that the panel leaves, and the frame is as much of that as the world fits. */
.stage {
  container-type: size;
  flex: 1;
  width: 100%;
  max-width: var(--stage-max-width);
  max-height: var(--stage-max-height);
}

.frame {
  container-type: size;
  position: relative;
  height: 100cqh;
  max-width: 200cqh;
  margin: 0 auto;
  overflow: hidden;
  border-radius: 18px;
  box-shadow: 0 0 0 2px var(--gold), 0 0 0 6px #a3122a, 0 0 0 7px #c98a24;
}

/* Quick taps neither zoom nor select, but a pinch still zooms. */
.frame, .frame * {
  touch-action: manipulation;
  -webkit-user-select: none;
  user-select: none;
  -webkit-tap-highlight-color: transparent;
}

.frame:has(:focus-visible) { outline: 2px solid var(--cream); outline-offset: 8px; }
canvas { position: absolute; inset: 0; width: 100%; height: 100%; cursor: pointer; outline: none; }
.apology { position: absolute; inset: 45% 0 auto; text-align: center; }

.bubble {
  position: absolute;
  left: clamp(7.5rem, var(--x), 100% - 7.5rem);
  top: max(3.6rem, var(--y));
  translate: -50% -100%;
  width: max-content;
  max-width: 14rem;
  margin: 0;
  padding: 0.3rem 0.8rem;
  border: 2px solid var(--gold);
  border-radius: 1rem;
  background: var(--lacquer);
  font-style: italic;
  line-height: 1.25;
  text-align: center;
  pointer-events: none;
}

.bubble::after {
  content: "";
  position: absolute;
  top: 100%;
  left: calc(50% - 6px);
  border: 6px solid transparent;
  border-top: 11px solid var(--lacquer);
}

/* A low picture has little sky over the hut. So the bubble is smaller, takes as few lines as it can,
   and may rise to the very top. */
@container (height < 32rem) {
  .bubble {
    inset: 0 auto auto 0;
    translate: clamp(0px, var(--x) - 50%, 100cqw - 100%) max(0px, var(--y) - 100%);
    max-width: 100cqw;
    padding: 0.05em 0.5em;
    border-width: 1px;
    border-radius: 1em;
    font-size: clamp(11.5px, 4.2cqh, 1em);
    line-height: 1.15;
  }

  .bubble::after { left: calc(50% - 4px); border-width: 0.4em 4px 0; }
}

.banner {
  position: absolute;
  inset: auto 0.5rem 9%;
  width: fit-content;
  margin: 0 auto;
  padding: 0.3em 0.9em;
  border-radius: 1em;
  box-shadow: 0 0 0 2px var(--gold), 0 0 0 6px #a3122a, 0 0 0 7px #c98a24;
  color: var(--gold);
  background: var(--lacquer);
  font-size: clamp(1.3rem, 4vw, 3rem);
  font-weight: bold;
  line-height: 1.2;
  text-align: center;
  pointer-events: none;
}

/* ## The panel */

.panel { display: flex; align-self: stretch; align-items: center; justify-content: space-between; gap: 0.5rem min(3vw, 2.5rem); padding: 0 0.75rem; }
.panel h1 { margin: 0; color: var(--gold); font-size: 1.4rem; line-height: 1.2; white-space: nowrap; }
.panel p { margin: 0; color: inherit; font-size: 0.85rem; font-style: italic; }

/* The hint about the arrows lies over the usual one, which keeps its room, so that nothing moves.
   It's contained, so that even in a tall font it can't bring out a scroll bar. */
.hint { position: relative; contain: layout; }
.covered { visibility: hidden; }
.hint .arrows { position: absolute; inset: 0 0 auto; font-size: 0.8rem; line-height: 1; text-wrap: balance; }

.dials { display: flex; flex: 1; align-items: center; gap: 1.25rem; max-width: 45rem; }
.dials label { flex: 1; gap: 0; min-width: 0; color: var(--gold); }
.dials input { width: 100%; min-width: 0; accent-color: #e8341c; }

/* The button's two labels lie one over the other, so it's always as wide as the longer. */
.send {
  display: grid;
  flex: none;
  justify-items: center;
  height: auto;
  min-height: 2.25rem;
  padding: 0 0.8rem;
  border: 1px solid var(--gold);
  border-radius: 1.2rem;
  color: var(--cream);
  background: #a3122a;
  font-size: 0.9rem;
  touch-action: manipulation;
}

.send span { grid-area: 1 / 1; white-space: nowrap; }
.send:hover { background: #c81e2c; }
.send:focus-visible { outline: 2px solid var(--cream); outline-offset: 2px; }
.send[aria-disabled="true"] { color: var(--gold); background: none; opacity: 1; cursor: default; }

.tally { display: flex; justify-content: space-between; gap: 1rem; margin: 0; }
.tally div { display: flex; flex-direction: column-reverse; align-items: center; justify-content: flex-end; }
.tally dt { color: inherit; font-size: 0.75rem; white-space: nowrap; }
.tally dd { margin: 0; color: var(--gold); font-size: 1.2rem; font-variant-numeric: lining-nums tabular-nums; }

/* ## The layouts

   Every window gets just one: the first of these that it fits. A rem is usually 16 pixels.

   Side by side   30rem wide or more and up to 30rem high, or 30 to 48rem wide and at least 6:5
   Stacked        up to 48rem wide
   Two rows       under 68rem wide
   One row        any other

   test/window_sizes.py tries both sides of each of these sizes. */

/* Side by side, as on a phone on its side. The panel takes none of the picture's height. */
@media (width >= 30rem) and (height <= 30rem), (30rem <= width <= 48rem) and (aspect-ratio >= 6/5) {
  main {
    --panel-gap: 18px;
    --bottom-margin: var(--margin);
    --spare-height: calc(100dvh - 2 * var(--margin));
    --stage-max-height: var(--spare-height);
    flex-direction: row;
    align-items: stretch;
    min-height: 17rem;
    max-width: none;
  }

  .panel { flex-direction: column; align-items: stretch; justify-content: space-evenly; width: 13rem; gap: 0.25rem; padding: 0; text-align: center; }
  .dials { flex: none; flex-direction: column; align-items: stretch; gap: 0.25rem; }
  .dials label { display: flex; flex-direction: row; align-items: center; justify-content: space-between; }
  .dials input { width: 9rem; }
  .send { min-height: 1.9rem; }
  .tally { gap: 0; }
  .tally dt { width: min-content; min-width: 2.3rem; line-height: 1; white-space: normal; }
}

/* Stacked, as on an upright phone or tablet. The title, the dials and the tally each have a row. */
@media (width < 30rem), (width <= 48rem) and (height > 30rem) and (aspect-ratio < 6/5) {
  .panel { flex-direction: column; align-items: stretch; text-align: center; }
  .dials { max-width: none; }
  .tally { gap: 0.25rem; }
  .tally dt { white-space: normal; }

  /* On a phone, the button gets a row too. */
  @media (width < 30rem) and (height >= 30rem) {
    .dials { flex-wrap: wrap; row-gap: 0.25rem; }
    .send { flex-basis: 100%; }
  }

  /* If the picture can't spare the height, the button is squeezed in beside the dials. */
  @media (height < 30rem) {
    .panel { padding: 0; }
    .dials { gap: 0.25rem; }
    .send { width: 4.5rem; padding: 0; border-radius: 0.75rem; font-size: 0.85rem; line-height: 1.1; }
    .send span { white-space: normal; }

    /* In a split screen, the title is also left to screen readers. */
    @media (height < 26rem) {
      .panel { gap: 0; }
      .panel h1 { position: absolute; top: 0; width: 1px; height: 1px; overflow: hidden; clip-path: inset(50%); }
      .hint { padding-top: 2px; }
      .hint .arrows { inset: auto 0 0; }
      .tally dd { line-height: 1.1; }
    }
  }
}

/* Two rows. One would crush the dials, so they get their own, which adds about 50 pixels. */
@media (48rem < width < 68rem) and (height > 30rem) {
  main { --panel-allowance: 103px; }
  .panel { flex-wrap: wrap; }
  .dials { order: 1; flex-basis: 100%; max-width: none; }
}

/* One row. A low window makes the picture narrow, but the panel still needs its room. */
@media (width >= 68rem) and (height > 30rem) {
  main { max-width: max(var(--page-width), 68rem); }
}
