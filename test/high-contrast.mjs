#!/usr/bin/env node
// Looks at pictures of the page with forced colors on, which a test's own tab can't turn on.
import assert from "node:assert/strict";
import { withPage } from "./chromium.mjs";

// This is WCAG's ratio, by which a part of a control needs 3 to stand out.
function contrast(...colors) {
  const linear = value => (value <= 10 ? value / 3294.6 : ((value / 255 + 0.055) / 1.055) ** 2.4);
  const lights = colors.map(([r, g, b]) => 0.2126 * linear(r) + 0.7152 * linear(g) + 0.0722 * linear(b) + 0.05);
  return Math.max(...lights) / Math.min(...lights);
}

const isVivid = color => Math.max(...color) - Math.min(...color) > 60;

// The first real burst is over a minute away, so this puts a mark in the middle as `Marks` would.
function addMark() {
  const marks = document.querySelector(".timeline svg");
  const mark = marks.appendChild(document.createElementNS(marks.namespaceURI, "line"));
  for (const [name, value] of Object.entries({ x1: 0.5, x2: 0.5, y1: 0, y2: 1 })) mark.setAttribute(name, value);
}

async function checkTimeline(page, theme) {
  await page.forceColors(theme);
  const [marks] = await page.boxes(".timeline svg");
  const color = await page.picture();
  const middle = marks.y + marks.height / 2;
  const parts = {
    track: color(marks.x + marks.width / 4, middle),
    thumb: color(marks.x, middle - 5),
    mark: color(marks.x + marks.width / 2, middle - 5),
  };

  for (const [name, seen] of Object.entries(parts)) {
    assert(contrast(seen, color(0, 0)) >= 3, `The ${name} doesn't stand out in ${theme}: it's ${seen}.`);
  }
}

// Each key has the colors that it has when they aren't forced.
async function checkKeys(page, theme) {
  const keys = {
    Sides: async () => (await page.boxes(".legend li div")).map(bar => [bar.x + bar.width / 2, bar.y + bar.height / 2]),
    Pressure: async () => {
      const [scale] = await page.boxes(".scale");
      return [0, 1, 2, 3, 4, 5, 6].map(k => [scale.x + (scale.width * (k + 0.5)) / 7, scale.y + 4]);
    },
  };

  for (const [tint, findPlaces] of Object.entries(keys)) {
    const colorsIn = async shown => {
      await page.forceColors(shown);
      const color = await page.picture();
      return (await findPlaces()).map(([x, y]) => color(x, y));
    };

    await page.choose(tint);
    const own = await colorsIn(null);
    assert(own.length === 7 && own.every(isVivid) && new Set(own.map(String)).size === 7);
    assert.deepEqual(await colorsIn(theme), own, `The key to ${tint} loses its colors in ${theme}.`);
  }
}

// Wherever the page draws something plainly in its own colors, forced colors have to show something
// within two pixels. The buttons are left out, since they're given borders and so move.
async function checkNothingVanishes(page, theme, width, height) {
  await page.forceColors(null);
  const own = await page.picture();
  const skipped = await page.boxes("canvas, .segmented, .straws");
  await page.forceColors(theme);
  const forced = await page.picture();

  const isSkipped = (x, y) => skipped.some(box => box.left - 2 < x && x < box.right + 2 && box.top - 2 < y && y < box.bottom + 2);
  const shows = color => isVivid(color) || contrast(color, forced(0, 0)) >= 3;
  const near = [-2, -1, 0, 1, 2];
  let drawn = 0;
  for (let y = 2; y < height - 2; y++) {
    for (let x = 2; x < width - 2; x++) {
      if (isSkipped(x, y) || contrast(own(x, y), own(0, 0)) < 2) continue;
      drawn++;
      const isShown = near.some(down => near.some(right => shows(forced(x + right, y + down))));
      assert(isShown, `In ${theme}, nothing is drawn at ${x}, ${y} of ${width} by ${height}.`);
    }
  }

  assert(drawn > 1000);
}

await withPage({}, async page => {
  await page.run(addMark);
  for (const theme of ["light", "dark"]) {
    for (const [width, height] of [[360, 640], [1060, 600]]) {
      await page.resize(width, height);
      for (const tint of ["Dye", "Sides", "Pressure"]) {
        await page.choose(tint);
        await checkNothingVanishes(page, theme, width, height);
      }
    }

    await checkTimeline(page, theme);
    await checkKeys(page, theme);
  }
});
