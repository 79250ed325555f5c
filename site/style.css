@import "stet/look";

@palette { color: #e8341c; gray: warm }

:root {
  --lacquer: #120a0e;
  --gold: #ffc94d;
  --cream: #fff3d6;
  --font-sans: "Palatino Linotype", Palatino, Georgia, serif;
  --font-heading: var(--font-sans);
}

html, body { margin: 0; background: var(--lacquer); }

main {
  display: flex;
  flex-direction: column;
  justify-content: center;
  box-sizing: border-box;
  gap: 14px;
  height: 100dvh;
  min-height: 20rem;
  /* This keeps the panel about as wide as the picture. */
  max-width: calc(200dvh - 150px);
  margin: 0 auto;
  padding: 12px 12px 8px;
  color: var(--cream);
  background: var(--lacquer);
}

/* The stage is the room that the panel leaves. The world is twice as wide as it's high, so a
   picture that's any wider would cut off the sky. */
.stage { container-type: size; flex: 1; }

.lid {
  container-type: size;
  position: relative;
  height: 100cqh;
  max-width: 200cqh;
  margin: 0 auto;
  overflow: hidden;
  border-radius: 18px;
  box-shadow: 0 0 0 2px var(--gold), 0 0 0 6px #a3122a, 0 0 0 7px #c98a24;
}

/* A wide window shows the whole clearing, even if that leaves some of it bare. */
@media (min-aspect-ratio: 3/2) {
  .stage { max-height: calc(50vw - 12px); }
}

/* Quick taps neither zoom nor select, but a pinch still zooms. */
.lid, .lid * {
  touch-action: manipulation;
  -webkit-user-select: none;
  user-select: none;
  -webkit-tap-highlight-color: transparent;
}

.lid:has(:focus-visible) { outline: 2px solid var(--cream); outline-offset: 8px; }
canvas { position: absolute; inset: 0; width: 100%; height: 100%; cursor: pointer; outline: none; }
.apology { position: absolute; inset: 45% 0 auto; text-align: center; }

.bubble {
  position: absolute;
  left: clamp(7.5rem, var(--x), 100% - 7.5rem);
  top: max(3.6rem, var(--y));
  translate: -50% -100%;
  width: max-content;
  max-width: 14rem;
  margin: 0;
  padding: 0.3rem 0.8rem;
  border: 2px solid var(--gold);
  border-radius: 1rem;
  background: var(--lacquer);
  font-style: italic;
  line-height: 1.25;
  text-align: center;
  pointer-events: none;
}

.bubble::after {
  content: "";
  position: absolute;
  top: 100%;
  left: calc(50% - 6px);
  border: 6px solid transparent;
  border-top: 11px solid var(--lacquer);
}

/* A low picture has little sky over the hut. So the bubble is smaller, takes as few lines as it can,
   and may rise to the very top. */
@container (height < 32rem) {
  .bubble {
    inset: 0 auto auto 0;
    translate: clamp(0px, var(--x) - 50%, 100cqw - 100%) max(0px, var(--y) - 100%);
    max-width: 100cqw;
    padding: 0.05em 0.5em;
    border-width: 1px;
    border-radius: 1em;
    font-size: clamp(11.5px, 4.2cqh, 1em);
    line-height: 1.15;
  }

  .bubble::after { left: calc(50% - 4px); border-width: 0.4em 4px 0; }
}

.banner {
  position: absolute;
  inset: auto 0.5rem 9%;
  width: fit-content;
  margin: 0 auto;
  padding: 0.3em 0.9em;
  border-radius: 1em;
  box-shadow: 0 0 0 2px var(--gold), 0 0 0 6px #a3122a, 0 0 0 7px #c98a24;
  color: var(--gold);
  background: var(--lacquer);
  font-size: clamp(1.3rem, 4vw, 3rem);
  font-weight: bold;
  line-height: 1.2;
  text-align: center;
  pointer-events: none;
}

.panel { display: flex; align-items: center; justify-content: space-between; gap: 0.5rem min(3vw, 2.5rem); padding: 0 0.75rem; }
.panel h1 { margin: 0; color: var(--gold); font-size: 1.4rem; line-height: 1.2; white-space: nowrap; }
.panel p { margin: 0; color: inherit; font-size: 0.85rem; font-style: italic; }

/* The hint about the arrows lies over the usual one, which keeps its room, so that nothing moves.
   It's contained, so that even in a tall font it can't bring out a scroll bar. */
.hint { position: relative; contain: layout; }
.covered { visibility: hidden; }
.hint .arrows { position: absolute; inset: 0 0 auto; font-size: 0.8rem; line-height: 1; text-wrap: balance; }

.dials { display: flex; flex: 1; align-items: center; gap: 1.25rem; max-width: 45rem; }
.dials label { flex: 1; gap: 0; min-width: 0; color: var(--gold); }
.dials input { width: 100%; min-width: 0; accent-color: #e8341c; }

/* The button's two labels lie one over the other, so it's always as wide as the longer. */
.send {
  display: grid;
  flex: none;
  justify-items: center;
  height: auto;
  min-height: 2.25rem;
  padding: 0 0.8rem;
  border: 1px solid var(--gold);
  border-radius: 1.2rem;
  color: var(--cream);
  background: #a3122a;
  font-size: 0.9rem;
  touch-action: manipulation;
}

.send span { grid-area: 1 / 1; white-space: nowrap; }
.send:hover { background: #c81e2c; }
.send:focus-visible { outline: 2px solid var(--cream); outline-offset: 2px; }
.send[aria-disabled="true"] { color: var(--gold); background: none; opacity: 1; cursor: default; }

.tally { display: flex; justify-content: space-between; gap: 1rem; margin: 0; }
.tally div { display: flex; flex-direction: column-reverse; align-items: center; justify-content: flex-end; }
.tally dt { color: inherit; font-size: 0.75rem; white-space: nowrap; }
.tally dd { margin: 0; color: var(--gold); font-size: 1.2rem; font-variant-numeric: lining-nums tabular-nums; }

/* A low window makes the picture narrow, but the panel still needs room for its one row. */
@media (width >= 68rem) and (height > 30rem) {
  main { max-width: max(200dvh - 150px, 68rem); }
  .stage { align-self: center; width: 100%; max-width: calc(200dvh - 174px); }
}

/* Where one row would crush the dials, they get a row of their own. */
@media (48rem < width < 68rem) and (height > 30rem) {
  main { max-width: calc(200dvh - 250px); }
  .panel { flex-wrap: wrap; }
  .dials { order: 1; flex-basis: 100%; max-width: none; }
}

@media (max-width: 48rem) {
  .panel { flex-direction: column; align-items: stretch; text-align: center; }
  .dials { max-width: none; }
  .tally { gap: 0.25rem; }
  .tally dt { white-space: normal; }
}

/* On a phone the button gets a row of its own, unless the picture can't spare the height. */
@media (width < 30rem) and (height >= 30rem) {
  .dials { flex-wrap: wrap; row-gap: 0.25rem; }
  .send { flex-basis: 100%; }
}

@media (width < 30rem) and (height < 30rem) {
  .panel { padding: 0; }
  .dials { gap: 0.25rem; }
  .send { width: 4.5rem; padding: 0; border-radius: 0.75rem; font-size: 0.85rem; line-height: 1.1; }
  .send span { white-space: normal; }
}

/* In a split screen, the title is left to screen readers. */
@media (width < 30rem) and (height < 26rem) {
  .panel { gap: 0; }
  .panel h1 { position: absolute; top: 0; width: 1px; height: 1px; overflow: hidden; clip-path: inset(50%); }
  .hint { padding-top: 2px; }
  .hint .arrows { inset: auto 0 0; }
  .tally dd { line-height: 1.1; }
}

/* In a short window, such as a phone on its side, the panel goes beside the picture. */
@media (min-width: 30rem) and (max-height: 30rem), (30rem <= width <= 48rem) and (min-aspect-ratio: 6/5) {
  main { flex-direction: row; gap: 18px; min-height: 17rem; max-width: none; padding: 12px; }
  .stage { max-width: calc(200dvh - 48px); max-height: calc(100dvh - 24px); }
  .panel { flex-direction: column; align-items: stretch; justify-content: space-evenly; width: 13rem; gap: 0.25rem; padding: 0; text-align: center; }
  .dials { flex: none; flex-direction: column; align-items: stretch; gap: 0.25rem; }
  .send { min-height: 1.9rem; }
  .dials label { display: flex; flex-direction: row; align-items: center; justify-content: space-between; }
  .dials input { width: 9rem; }
  .tally { gap: 0; }
  .tally dt { width: min-content; min-width: 2.3rem; line-height: 1; white-space: normal; }
}
