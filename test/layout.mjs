#!/usr/bin/env node
// Measures the page with figures that would take hours to reach, by writing them into it.
import assert from "node:assert/strict";
import { withPage } from "./chromium.mjs";

const nineDigits = ["248", "11,394,543", "101,320,657", "112,715,200"];
const tenDigits = ["1,023", "11,394,543", "1,001,320,657", "1,012,715,200"];

// This runs in the page. Words are measured by their letters, which can spill out of their box.
function measure(figures) {
  const all = selector => [...document.querySelectorAll(selector)].filter(found => found.checkVisibility());
  const boxOf = found => found.getBoundingClientRect().toJSON();
  const lettersOf = found => {
    const range = document.createRange();
    range.selectNodeContents(found);
    return { ...boxOf(range), name: found.textContent };
  };

  all("dd").forEach((figure, index) => (figure.textContent = figures[index]));
  return { canvas: boxOf(all("canvas")[0]), labels: all("dt").map(lettersOf), figures: all("dd").map(lettersOf) };
}

// Each check gives a list of what's wrong.
function crowding(seen, width) {
  return [seen.labels, seen.figures].flatMap(row => {
    assert.equal(row.length, 4);
    return row.flatMap((box, index) => [
      ...(box.left < 0 || box.right > width ? [`${box.name} is cut off`] : []),
      ...(index > 0 && box.left - row[index - 1].right < 8 ? [`${box.name} is too near its neighbor`] : []),
    ]);
  });
}

async function faultsAt(page, width, height, grown) {
  await page.resize(width, height);
  const young = await page.run(measure, ["123", "4,826,560", "0", "4,826,560"]);
  const aged = await page.run(measure, grown);
  assert.deepEqual(aged.canvas, young.canvas, `The frame moves at ${width} by ${height}.`);
  return [young, aged].flatMap(seen => crowding(seen, width)).map(fault => `${width} by ${height}: ${fault}`);
}

await withPage({ hasTouchScreen: true }, async page => {
  for (const [width, height] of [[750, 340], [667, 375], [568, 320], [320, 640]]) {
    for (const grown of [nineDigits, tenDigits]) assert.deepEqual(await faultsAt(page, width, height, grown), []);
  }
});
