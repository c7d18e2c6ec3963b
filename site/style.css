@import "stet/look";
@palette { color: #7fb24a; gray: cool }

:root {
  --font-size: 14px;
  --font-heading: Georgia, "Times New Roman", serif;
  --radius: 10px;
}

html, body { margin: 0; height: 100%; overflow: hidden; background: #1c222e; }
canvas { position: fixed; inset: 0; width: 100%; height: 100%; touch-action: none; cursor: crosshair; outline-offset: -2px; outline-color: rgb(255 255 255 / 0.35); }

.panel { color: #f4f1e8; background: rgb(22 27 38 / 0.8); border-radius: 14px; backdrop-filter: blur(8px); }
.notice { position: fixed; top: 40%; left: 50%; translate: -50%; padding: 1rem 1.5rem; }
.elsewhere { display: grid; justify-items: center; gap: 0.6rem; width: max-content; }
.elsewhere p { margin: 0; }

/* Toasts go beside the almanac, or below it where that fills the window's width. */
.toasts { --toasts-inset: 3rem 0.6rem auto auto; max-width: calc(100vw - 19.2rem); --below-corner: 14rem; }

@supports (anchor-name: --corner) {
  .toasts { --below-corner: calc(anchor(--corner bottom, 2.6rem) + 0.4rem); }
}

/* The almanac */
.corner { position: fixed; top: 0.6rem; left: 0.6rem; display: grid; gap: 0.4rem; width: 17.5rem; anchor-name: --corner; }
.almanac { display: grid; gap: 0.35rem; padding: 0.7rem 0.85rem; }
.almanac h1 { margin: 0; font-size: 1.2rem; font-weight: 400; }
.almanac p { margin: 0; font-size: 0.85rem; line-height: 1.35; }
.almanac .total { font-size: 0.72rem; color: #cfd3dc; }
.almanac .unkept { color: #ffc46b; }

.in-soil { --store: #b98f63; }
.in-plants { --store: #8fcf5a; }
.in-llamas { --store: #f6eedc; }
.in-dung { --store: #e8c455; }
.shares { display: flex; height: 6px; margin-top: 0.2rem; overflow: hidden; border-radius: 3px; }
.shares > span { background: var(--store); }
.stores { display: grid; grid-template-columns: repeat(4, 1fr); gap: 0; margin: 0; font-size: 0.78rem; line-height: 1.25; }
.stores dt { color: var(--store); }
.stores dd { margin: 0; font-variant-numeric: tabular-nums; }

/* A llama's card */
.portrait { position: relative; padding: 0.6rem 0.85rem; border: 0; }
.portrait h2 { margin: 0; font-size: 1.1rem; font-weight: 400; color: var(--yarn); }
.portrait p { margin: 0 0 0.3rem; font-size: 0.85rem; }
.portrait button { position: absolute; top: 0.4rem; right: 0.4rem; }
.figures { display: flex; justify-content: space-between; margin: 0; font-size: 0.78rem; line-height: 1.25; }
.figures dt { color: #cfd3dc; }
.figures dd { margin: 0; font-variant-numeric: tabular-nums; }

.help { width: 36rem; }
.help h2 { outline: none; }
.help ul { padding-left: 1.2rem; }
.help dl { display: grid; grid-template-columns: 1fr 1fr; gap: 0.2rem 2rem; }

/* The shelf */
.shelf { width: 34rem; }
.shelf h2 { outline: none; }
.shelf ol { display: grid; gap: 0.5rem; margin-block: 0.5rem; padding: 0; list-style: none; }
.shelf .row { --gap: 0.4rem; }
.shelf input { width: 4.6rem; }
.place { display: grid; gap: 0.4rem; margin-block-end: 0; padding: 0.7rem 0.85rem; border: 1px solid rgb(255 255 255 / 0.16); border-radius: var(--radius); }
.place.current { border-color: #8fcf5a; }
.place.placeless { margin-block-end: 1rem; border: 1px dashed #ffc46b; }
.place p { margin: 0; }

/* The toolbar */
.controls { position: fixed; inset: auto 0.5rem 0.5rem; display: grid; justify-items: center; gap: 0.3rem; pointer-events: none; }
.hint { margin: 0; padding: 0.1rem 0.7rem; border-radius: 1rem; text-align: center; font-size: 0.85rem; color: white; background: rgb(22 27 38 / 0.6); }
.toolbar { display: flex; flex-wrap: wrap; justify-content: center; align-items: center; gap: 0.25rem; padding: 0.3rem; pointer-events: auto; }
.toolbar .valleys { padding-inline: 0.35rem; }
.toolbar .icon[aria-pressed=true] { color: #1c222e; background: #f4f1e8; }

.salt { --yarn: #ffc0cd; }
.red { --yarn: #ff6b7d; }
.gold { --yarn: #f7c13a; }
.blue { --yarn: #6cb0ff; }

.tool { display: grid; align-content: start; justify-content: stretch; gap: 0; width: 6.6rem; height: 2.9rem; padding: 0.25rem 0.55rem; line-height: 1.2; text-align: left; border: 1px solid transparent; background: none; box-shadow: none; }
.tool:hover { background: rgb(255 255 255 / 0.08); }
.tool[aria-pressed=true] { border-color: var(--yarn); background: rgb(255 255 255 / 0.12); }
.tool b { color: var(--yarn); }
.tool b::first-letter { text-transform: uppercase; }
.tool small { color: #cfd3dc; font-size: 0.72rem; font-weight: 400; white-space: nowrap; }
.belly { height: 3px; margin-top: 2px; border-radius: 2px; background: rgb(255 255 255 / 0.18); }
.belly > span { display: block; height: 100%; border-radius: 2px; background: var(--yarn); }

@media (min-width: 70rem) {
  .hint { position: fixed; top: 0.7rem; left: 50%; translate: -50%; font-size: 0.95rem; }
}

@media (max-width: 42rem) {
  .tool { width: 6rem; }
}

@media (max-width: 40rem) {
  .corner { right: 0.6rem; width: auto; }
  .toasts { --toasts-inset: var(--below-corner) 0.6rem auto auto; max-width: calc(100vw - 1.2rem); }
  .tool { width: calc(25% - 0.2rem); padding-inline: 0.4rem; }
}

/* A phone that's held sideways has the herds just above the toolbar. So that keeps to one row, and
   the other panels keep to the top: the almanac on the left, and a card and toasts on the right. */
@media (max-height: 30rem) and (orientation: landscape) {
  main { --right-width: min(17.5rem, 100vw - 18.7rem); --below-card: 0.4rem; }
  main:has(.portrait) { --below-card: 6.6rem; }

  .corner { inset: 0.4rem auto auto 0.4rem; width: 17.5rem; }
  .almanac { gap: 0.125rem; padding: 0.3rem 0.7rem; }
  .almanac h1 { font-size: 1rem; line-height: 1.2; }
  .almanac p { font-size: 0.8rem; line-height: 1.25; }
  .shares { margin-top: 0; }
  .portrait { position: fixed; top: 0.4rem; right: 0.4rem; width: var(--right-width); padding: 0.4rem 0.7rem; }
  .toasts { --toasts-inset: var(--below-card) 0.4rem auto auto; max-width: calc(100vw - 18.7rem); }
  .toast { padding-block: 0.3rem; font-size: 0.8rem; }

  .toolbar { gap: 0.125rem; }
  .tool { flex: 1 1 4rem; width: 6.6rem; }
}

/* The picture is too small here to leave meadow for the hint, so that goes above the toasts. */
@media (width < 50rem) and (max-height: 30rem) and (orientation: landscape) {
  .hint { position: fixed; top: var(--below-card); right: 0.4rem; width: var(--right-width); padding-block: 0.2rem; font-size: 0.8rem; line-height: 1.25; }
  .toasts { --toasts-inset: calc(var(--below-card) + 3.2rem) 0.4rem auto auto; }
}

@media (max-width: 40rem) and (max-height: 30rem) and (orientation: landscape) {
  .controls { inset-inline: 0.25rem; }
  .tool { padding-inline: 0.25rem; }
  .tool small { font-size: 0.68rem; }
}

/* In the flattest windows the herds are high up, so the almanac does without its title. */
@media (max-height: 30rem) and (min-aspect-ratio: 5/2) {
  .almanac h1 { position: absolute; opacity: 0; }
}
