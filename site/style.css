@import "stet/look";
@palette { color: #5aa9d6; gray: cool }

/* This is the same color as `night` in src/draw/scenery.stet, so the canvas has no visible edge. */
html, body, main { margin: 0; background: #0a0f1a; }

main { display: grid; grid-template: auto minmax(0, 1fr) auto / minmax(0, 1fr); height: 100dvh; }

header { display: flex; align-items: center; justify-content: space-between; gap: 0.25rem 1.5rem; padding: 0.6rem 1.25rem 0.2rem; }
h1 { font: italic 400 1.45rem/1.2 Georgia, "Times New Roman", serif; color: #ecd3a2; }
hgroup p { margin: 0; font-size: 0.85rem; }

.stage { position: relative; display: grid; place-items: center; margin-inline: 0.5rem; }
.stage canvas { position: absolute; inset: 0; width: 100%; height: 100%; touch-action: none; cursor: crosshair; }
.stage p { position: relative; padding: 0.5rem 1rem; background: #0a0f1a; }

footer { display: flex; flex-wrap: wrap; justify-content: center; gap: 0.4rem 1rem; padding: 0.3rem 0.5rem 0.7rem; }

@media (max-width: 820px) {
  footer { column-gap: 0.4rem; }
  .playback span { display: none; }
}
