#!/usr/bin/env node
// Measures the page in hundreds of windows. Its largest figures would take hours to reach, so
// they're written into it.
import assert from "node:assert/strict";
import { withPage } from "./chromium.mjs";

const young = ["123", "4,826,560", "0", "4,826,560"];
const nineDigits = ["248", "11,394,543", "101,320,657", "112,715,200"];
const tenDigits = ["1,023", "11,394,543", "1,001,320,657", "1,012,715,200"];

// This runs in the page. Words are measured by their letters, which can spill out of their box.
function measure(figures) {
  const all = selector => [...document.querySelectorAll(selector)].filter(found => found.checkVisibility());
  const boxOf = found => found.getBoundingClientRect().toJSON();
  const lettersOf = found => {
    const range = document.createRange();
    range.selectNodeContents(found);
    return { ...boxOf(range), name: found.textContent };
  };

  all("dd").forEach((figure, index) => (figure.textContent = figures[index]));
  return { canvas: boxOf(all("canvas")[0]), labels: all("dt").map(lettersOf), figures: all("dd").map(lettersOf) };
}

// Each check gives a list of what's wrong.
function crowding(seen) {
  return [seen.labels, seen.figures].flatMap(row => {
    assert.equal(row.length, 4);
    return row.slice(1).filter((box, before) => box.left - row[before].right < 8).map(box => `${box.name} is crowded`);
  });
}

function cuts(seen, width) {
  return [...seen.labels, ...seen.figures].filter(box => box.left < 0 || box.right > width).map(box => `${box.name} is cut off`);
}

async function faultsAt(page, width, height, checks) {
  await page.resize(width, height);
  const views = [];
  for (const figures of [young, nineDigits, tenDigits]) views.push(await page.run(measure, figures));
  const faults = views.flatMap(seen => checks.flatMap(check => check(seen, width, height)));
  if (new Set(views.map(seen => JSON.stringify(seen.canvas))).size > 1) faults.push("the frame moves");
  return [...new Set(faults)].map(fault => `${width} by ${height}: ${fault}`);
}

// A layout is tightest at its edges. So these are the sizes on each side of every one that the
// page's styles name, with the README's limits, some phones, and others at even steps.
async function windows(page) {
  const queries = await page.run(() =>
    [...document.styleSheets].flatMap(sheet => [...sheet.cssRules]).map(rule => rule.media?.mediaText).join(),
  );

  const sizes = (side, least, others) => {
    const named = [...queries.matchAll(RegExp(`(min|max)-${side}: (\\d+)px`, "g"))];
    assert(named.length > 0);
    const edges = named.flatMap(([, end, size]) => [+size, +size + (end === "max" ? 1 : -1)]);
    return [...new Set([least, ...edges, ...others])].filter(size => size >= least);
  };

  const widths = sizes("width", 320, [341, 375, 480, 567, 568, 600, 667, 750, 844, 900, 960, 1060, 1920]);
  const heights = sizes("height", 162, [320, 340, 375, 454, 480, 550, 553, 568, 600, 640, 1080]);
  return widths.flatMap(width => heights.map(height => [width, height]));
}

for (const hasTouchScreen of [true, false]) {
  await withPage({ hasTouchScreen }, async page => {
    const faults = [];
    for (const [width, height] of [[750, 340], [667, 375], [568, 320], [320, 640]]) {
      faults.push(...(await faultsAt(page, width, height, [cuts])));
    }

    for (const [width, height] of await windows(page)) faults.push(...(await faultsAt(page, width, height, [crowding])));
    assert(faults.length === 0, `${faults.length} faults with a ${hasTouchScreen ? "finger" : "mouse"}:\n${faults.slice(0, 20).join("\n")}`);
  });
}
