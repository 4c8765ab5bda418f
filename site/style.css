@import "stet/look";
@palette { color: #5aa9d6; gray: cool }

/* --night is the same color as `night` in src/draw/scenery.stet, so the canvas has no visible edge. */
:root { --night: #0a0f1a; --brass: #ecd3a2; }

html, body, main, .stage p { margin: 0; background: var(--night); }

/* README.md says which windows this has to fit. In a shorter one, the page scrolls. */
main { display: grid; grid-template: auto minmax(150px, 1fr) auto / minmax(0, 1fr); height: 100dvh; }

/* The header's height is fixed, so that the frame doesn't move when its words change. Its
   other layouts are further down. */
header {
  display: grid;
  grid-template: "heading" 3rem "figures" 2.5rem "legend" 2.5rem / minmax(0, 1fr);
  align-items: center;
  gap: 0 1.5rem;
  padding: 0.6rem 1.25rem 0.15rem;
}
hgroup { grid-area: heading; }
h1 { font: italic 400 1.45rem/1.2 Georgia, "Times New Roman", serif; color: var(--brass); }
hgroup p { margin: 0; font-size: 0.8rem; white-space: nowrap; }

/* Escaped and blown always have room for ten digits. On a narrow phone, the type shrinks to fit. */
.figures { grid-area: figures; display: flex; justify-content: space-between; gap: 0.8rem; margin: 0; white-space: nowrap; }
.figures div { display: block; flex: none; text-align: right; }
.figures dd { margin: 0; font-size: min(0.9rem, 3.6vw); font-variant-numeric: tabular-nums; }
.figures div:nth-child(n + 3) dd { min-width: 11.6ch; }
.figures dt { font-size: min(0.72rem, 3.3vw); }
.figures dt, .legend { line-height: 1.3; color: var(--muted-foreground); }

.legend { grid-area: legend; font-size: 0.72rem; }
.legend ol { display: flex; align-items: end; gap: 3px; height: 2.4rem; margin: 0; padding: 0; list-style: none; }
.legend li { flex: 1; margin: 0; text-align: center; }
.legend li div { border-radius: 3px 3px 0 0; transition: height 0.25s; }

/* src/readout.stet sets the three hues, from those that the bubbles are given. */
.legend .scale {
  display: flex;
  justify-content: space-between;
  padding-top: 0.8rem;
  background: linear-gradient(in oklch to right, oklch(0.76 0.17 var(--roomy)), oklch(0.76 0.17 var(--middling)), oklch(0.76 0.17 var(--tight))) top / 100% 0.6rem no-repeat;
}

.stage { position: relative; display: grid; place-items: center; margin-inline: 0.5rem; }
.stage canvas { position: absolute; inset: 0; width: 100%; height: 100%; touch-action: none; cursor: crosshair; }
.stage p { position: relative; padding: 0.5rem 1rem; }

/* This lies over the trough, so that the frame doesn't move when it appears. */
.notice { position: absolute; bottom: 0.4rem; pointer-events: none; }
.notice span { display: block; padding: 0.05rem 0.5rem; border-radius: 1rem; background: var(--brass); color: var(--night); font-size: 0.8rem; }

footer { display: flex; flex-wrap: wrap; justify-content: center; gap: 0.4rem 1rem; padding: 0 0.5rem 0.7rem; }

/* Play is as wide as Pause, so that the row wraps in the same place and the frame holds still. */
.playback :first-child > span { min-width: 2.9em; }

/* The straws' switch is beside the timeline, since a longer row of buttons would wrap sooner. That
   would change the frame's shape, and with it the foam's life. */
.under-frame { display: flex; flex: 0 0 100%; gap: 0.4rem; height: 2.25rem; margin-bottom: -0.2rem; }
.straws { flex: none; height: 2rem; min-height: 0; }
.straws[aria-pressed=true] { background: var(--brass); color: var(--night); }
.straws[aria-pressed=false] { color: var(--muted-foreground); }

/* The slider fills the whole strip, ages and all, which makes it an easy target for a finger. */
.timeline { --thumb: 1rem; position: relative; flex: 1; }
.timeline::before { content: ""; position: absolute; inset: calc(0.7rem - 2px) calc(var(--thumb) / 2) auto; height: 4px; border-radius: 2px; background: #5d5340; }
.timeline svg { position: absolute; top: 0.3rem; left: calc(var(--thumb) / 2); width: calc(100% - var(--thumb)); height: 0.8rem; overflow: visible; }
.timeline line { stroke: #ff6a4d; stroke-width: 1px; vector-effect: non-scaling-stroke; }
.timeline input {
  appearance: none;
  position: absolute;
  inset: 0;
  width: 100%;
  height: 100%;
  margin: 0;
  padding: 0 0 0.85rem;
  background: none;
  border-radius: 0;
  touch-action: none;
  cursor: pointer;
}
.timeline input::-webkit-slider-runnable-track { height: auto; background: none; }
.timeline input::-moz-range-track { background: none; }
.timeline input::-webkit-slider-thumb { appearance: none; width: var(--thumb); height: var(--thumb); margin: 0; border: 0; border-radius: 50%; background: var(--brass); box-shadow: none; }
.timeline input::-moz-range-thumb { width: var(--thumb); height: var(--thumb); border: 0; border-radius: 50%; background: var(--brass); box-shadow: none; }
.timeline p {
  position: absolute;
  inset: auto calc(var(--thumb) / 2) 0;
  display: flex;
  justify-content: space-between;
  margin: 0;
  font-size: 0.72rem;
  line-height: 1rem;
  font-variant-numeric: tabular-nums;
  color: var(--muted-foreground);
  pointer-events: none;
}
.timeline [role=timer] { font-size: 0.85rem; color: var(--brass); }

/* Forced colors would wipe out whatever is drawn as a background. The timeline takes the viewer's
   colors, and the keys keep the bubbles', with an edge so that a pale bar shows on white. */
@media (forced-colors: active) {
  .timeline::before { background: CanvasText; }
  .timeline line { stroke: LinkText; stroke-width: 2px; }
  .timeline input::-webkit-slider-thumb { background: Highlight; }
  .timeline input::-moz-range-thumb { background: Highlight; }
  .legend li div, .legend .scale { forced-color-adjust: none; }
  .legend li div { outline: 1px solid CanvasText; }
  .legend .scale span { forced-color-adjust: auto; color: CanvasText; }
}

/* The header's layouts. No window matches two of these, and one that matches none has the three
   rows that are set at the top. A window that's short gives up the title, and then the hint, to
   keep the canvas over half of its height. */

/* Wide. */
@media (width > 1040px) and (height > 500px) {
  header { grid-template: "heading legend figures" 3rem / 1fr minmax(0, 15rem) auto; }
}

/* Fairly wide. */
@media (760px < width <= 1040px) and (height > 500px) {
  header { grid-template: "heading figures" 3rem "legend legend" 2.5rem / 1fr auto; }
}

/* A phone on its side. */
@media (width >= 568px) and (height <= 500px) {
  header { grid-template: "legend figures" 2.5rem / 1fr auto; padding-block: 0.25rem 0; }
  header hgroup { display: none; }
  .legend { line-height: 1.15; }
}

/* An upright phone, whose hint needs two lines. */
@media (width <= 420px) and (height > 610px) {
  header { grid-template: "heading" 4rem "figures" 2.5rem "legend" 2.5rem / minmax(0, 1fr); }
}

/* Narrow and short. */
@media (width <= 567px) and (549px < height <= 610px) {
  header { grid-template: "heading" 2.2rem "figures" 2.5rem "legend" 2.5rem / minmax(0, 1fr); }
  h1 { display: none; }
}

/* Narrow and very short. */
@media (width <= 567px) and (height <= 549px) {
  header { grid-template: "figures" 2.5rem "legend" 2.5rem / minmax(0, 1fr); padding-block: 0.25rem 0; }
  header hgroup { display: none; }
}

/* A narrow phone's spacing and type, at any height. No other query sets any of these. */
@media (width <= 420px) {
  header { padding-inline: 0.75rem; }
  hgroup { align-self: start; }
  hgroup p { line-height: 1.25; white-space: normal; }
  .figures { gap: 0.55rem; }
  .notice span { padding-block: 0; font-size: 0.68rem; }
}

/* The toolbar. In all but a wide window, Pause and New foam are only icons. */
@media (width <= 1040px) {
  footer { column-gap: 0.4rem; }
  .playback :not(.worded) > span { display: none; }
}

/* On a phone, the buttons with words lose their icons, so that two groups fit in a row. */
@media (width <= 760px), (height <= 500px) {
  footer .segmented button, .straws { flex: none; min-width: 2.1rem; padding-inline: 0.4rem; font-size: 0.82rem; }
  .segmented:not(.playback) svg, .worded svg { display: none; }

  /* From this width they all have to fit in one row, even with the borders of forced colors. */
  @media (568px <= width <= 620px) {
    footer .segmented button { padding-inline: 0.25rem; }
  }

  /* The switch has its word under its icon, which leaves the timeline more room. */
  @media (width <= 420px) {
    .straws { flex-direction: column; gap: 0; height: 2.25rem; padding-block: 0; font-size: 0.72rem; line-height: 1.1; }
  }
}
