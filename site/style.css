@import "stet/look";
@palette { color: #7fb24a; gray: cool }

:root {
  --font-size: 14px;
  --font-heading: Georgia, "Times New Roman", serif;
  --radius: 10px;
}

html, body { margin: 0; height: 100%; overflow: hidden; background: #1c222e; }
canvas { position: fixed; inset: 0; width: 100%; height: 100%; touch-action: none; cursor: crosshair; outline-offset: -2px; outline-color: rgb(255 255 255 / 0.35); }

.panel { color: #f4f1e8; background: rgb(22 27 38 / 0.8); border-radius: 14px; backdrop-filter: blur(8px); }
.notice { position: fixed; top: 40%; left: 50%; translate: -50%; padding: 1rem 1.5rem; }
.elsewhere { display: grid; justify-items: center; gap: 0.6rem; width: max-content; }
.elsewhere p { margin: 0; }

/* The almanac */
.almanac { display: grid; gap: 0.35rem; padding: 0.7rem 0.85rem; }
.almanac h1 { margin: 0; font-size: 1.2rem; font-weight: 400; }
.almanac p { margin: 0; font-size: 0.85rem; line-height: 1.35; }
.almanac .total { font-size: 0.72rem; color: #cfd3dc; }
.almanac .unkept { color: #ffc46b; }

.in-soil { --store: #b98f63; }
.in-plants { --store: #8fcf5a; }
.in-llamas { --store: #f6eedc; }
.in-dung { --store: #e8c455; }
.shares { display: flex; height: 6px; margin-top: 0.2rem; overflow: hidden; border-radius: 3px; }
.shares > span { background: var(--store); }
.stores { display: grid; grid-template-columns: repeat(4, 1fr); gap: 0; margin: 0; font-size: 0.78rem; line-height: 1.25; }
.stores dt { color: var(--store); }
.stores dd { margin: 0; font-variant-numeric: tabular-nums; }

/* A llama's card */
.portrait { position: relative; padding: 0.6rem 0.85rem; border: 0; }
.portrait h2 { margin: 0; font-size: 1.1rem; font-weight: 400; color: var(--yarn); }
.portrait p { margin: 0 0 0.3rem; font-size: 0.85rem; }
.portrait button { position: absolute; top: 0.4rem; right: 0.4rem; }
.figures { display: flex; justify-content: space-between; margin: 0; font-size: 0.78rem; line-height: 1.25; }
.figures dt { color: #cfd3dc; }
.figures dd { margin: 0; font-variant-numeric: tabular-nums; }

.help { width: 36rem; }
.help h2 { outline: none; }
.help ul { padding-left: 1.2rem; }
.help dl { display: grid; grid-template-columns: 1fr 1fr; gap: 0.2rem 2rem; }

/* The shelf */
.shelf { width: 34rem; }
.shelf h2 { outline: none; }
.shelf ol { display: grid; gap: 0.5rem; margin-block: 0.5rem; padding: 0; list-style: none; }
.shelf .row { --gap: 0.4rem; }
.shelf input { width: 4.6rem; }
.place { display: grid; gap: 0.4rem; margin-block-end: 0; padding: 0.7rem 0.85rem; border: 1px solid rgb(255 255 255 / 0.16); border-radius: var(--radius); }
.place.current { border-color: #8fcf5a; }
.place.placeless { margin-block-end: 1rem; border: 1px dashed #ffc46b; }
.place p { margin: 0; }

/* The toolbar */
.controls { position: fixed; inset: auto 0.5rem 0.5rem; display: grid; justify-items: center; gap: 0.3rem; pointer-events: none; }
.hint { margin: 0; padding: 0.1rem 0.7rem; border-radius: 1rem; text-align: center; font-size: 0.85rem; color: white; background: rgb(22 27 38 / 0.6); }
.toolbar { display: flex; flex-wrap: wrap; justify-content: center; align-items: center; gap: 0.25rem; padding: 0.3rem; pointer-events: auto; }
.toolbar .valleys { padding-inline: 0.35rem; }
.toolbar .icon[aria-pressed=true] { color: #1c222e; background: #f4f1e8; }

.salt { --yarn: #ffc0cd; }
.red { --yarn: #ff6b7d; }
.gold { --yarn: #f7c13a; }
.blue { --yarn: #6cb0ff; }

.tool { display: grid; align-content: start; justify-content: stretch; gap: 0; width: var(--tool-width); height: 2.9rem; padding: 0.25rem var(--tool-padding); line-height: 1.2; text-align: left; border: 1px solid transparent; background: none; box-shadow: none; }
.tool:hover { background: rgb(255 255 255 / 0.08); }
.tool[aria-pressed=true] { border-color: var(--yarn); background: rgb(255 255 255 / 0.12); }
.tool b { color: var(--yarn); }
.tool b::first-letter { text-transform: uppercase; }
.tool small { color: #cfd3dc; font-size: 0.72rem; font-weight: 400; white-space: nowrap; }
.belly { height: 3px; margin-top: 2px; border-radius: 2px; background: rgb(255 255 255 / 0.18); }
.belly > span { display: block; height: 100%; border-radius: 2px; background: var(--yarn); }

/* Where the panels go

   These measures are a roomy window's, where toasts go beside the almanac. A narrow window and a
   sideways one change some of them below, and no window is both.

   40rem wide and 30rem tall are the 640 and 480 pixels at which src/lookout.stet adds meadow for
   the controls to cover, so change the two files together. */
main {
  --edge: 0.6rem; /* between a panel and the window's edge */
  --gutter: 0.5rem; /* between the almanac and what's beside it */
  --almanac-width: 17.5rem;
  --beside-almanac: calc(100vw - var(--almanac-width) - 2 * var(--edge) - var(--gutter));
  --toasts-top: 3rem;
  --toasts-width: var(--beside-almanac);
  --tool-width: 6.6rem;
  --tool-padding: 0.55rem;
}

.corner { position: fixed; top: var(--edge); left: var(--edge); display: grid; gap: 0.4rem; width: var(--almanac-width); anchor-name: --corner; }
.toasts { --toasts-inset: var(--toasts-top) var(--edge) auto auto; max-width: var(--toasts-width); }

/* The widest windows have room for the hint at the top. */
@media (width >= 70rem) {
  .hint { position: fixed; top: 0.7rem; left: 50%; translate: -50%; font-size: 0.95rem; }
}

/* In one that's only just roomy, the tools give a little, so that the toolbar keeps to one row. */
@media (40rem < width <= 42rem) and (height > 30rem) {
  main { --tool-width: 6rem; }
}

/* Narrow: the almanac fills the width, with toasts below it, and the four tools fill a row. */
@media (width <= 40rem) and ((height > 30rem) or (orientation: portrait)) {
  main {
    --almanac-width: auto;
    --toasts-top: 14rem; /* for a browser that can't tell where the almanac and the card end */
    --toasts-width: calc(100vw - 2 * var(--edge));
    --tool-width: calc(25% - 0.2rem);
    --tool-padding: 0.4rem;
  }

  @supports (anchor-name: --corner) {
    main { --toasts-top: calc(anchor(--corner bottom, 2.6rem) + 0.4rem); }
  }

  .corner { right: var(--edge); }
}

/* Sideways: a phone that's held this way has the herds just above the toolbar. So that keeps to one
   row, and the other panels keep to the top: the almanac on the left, and on the right a card and
   then toasts. */
@media (height <= 30rem) and (orientation: landscape) {
  main {
    --edge: 0.4rem;
    --gutter: 0.4rem;
    --card-width: min(var(--almanac-width), var(--beside-almanac));
    --card-height: 5.8rem; /* what its padding and text come to, rounded up */
    --below-card: var(--edge);
    --toasts-top: calc(var(--below-card) + var(--room-for-hint, 0rem));
  }

  main:has(.portrait) { --below-card: calc(var(--card-height) + 2 * var(--edge)); }

  .almanac { gap: 0.125rem; padding: 0.3rem 0.7rem; }
  .almanac h1 { font-size: 1rem; line-height: 1.2; }
  .almanac p { font-size: 0.8rem; line-height: 1.25; }
  .shares { margin-top: 0; }
  .portrait { position: fixed; top: var(--edge); right: var(--edge); width: var(--card-width); padding: 0.4rem 0.7rem; }
  .toast { padding-block: 0.3rem; font-size: 0.8rem; }
  .toolbar { gap: 0.125rem; }
  .tool { flex: 1 1 4rem; }

  /* The picture is too small here to leave meadow for the hint, so that goes above the toasts. */
  @media (width < 50rem) {
    main { --room-for-hint: 3.2rem; }
    .hint { position: fixed; top: var(--below-card); right: var(--edge); width: var(--card-width); padding-block: 0.2rem; font-size: 0.8rem; line-height: 1.25; }
  }

  /* On the smallest phones, the toolbar needs every pixel. */
  @media (width <= 40rem) {
    main { --tool-padding: 0.25rem; }
    .controls { inset-inline: 0.25rem; }
    .tool small { font-size: 0.68rem; }
  }

  /* In the flattest windows the herds are high up, so the almanac does without its title. */
  @media (min-aspect-ratio: 5/2) {
    .almanac h1 { position: absolute; opacity: 0; }
  }
}
