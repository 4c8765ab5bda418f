#!/usr/bin/env node
// Measures the page in hundreds of windows. Its largest figures would take hours to reach, so
// they're written into it.
import assert from "node:assert/strict";
import { withPage } from "./chromium.mjs";

const young = ["123", "4,826,560", "0", "4,826,560"];
const nineDigits = ["248", "11,394,543", "101,320,657", "112,715,200"];
const tenDigits = ["1,023", "11,394,543", "1,001,320,657", "1,012,715,200"];

// This runs in the page. Words are measured both by their box and by their letters, which can spill
// out of it.
function measure(figures) {
  const all = selector => [...document.querySelectorAll(selector)].filter(found => found.checkVisibility());
  const nameOf = found => found.ariaLabel ?? (found.className || found.localName);
  const boxOf = found => ({ ...found.getBoundingClientRect().toJSON(), name: nameOf(found) });
  const lettersOf = found => {
    const range = document.createRange();
    range.selectNodeContents(found);
    return { ...range.getBoundingClientRect().toJSON(), name: found.textContent };
  };

  all("dd").forEach((figure, index) => (figure.textContent = figures[index]));
  const { clientWidth, clientHeight, scrollWidth, scrollHeight } = document.documentElement;
  return {
    room: { clientWidth, clientHeight, scrollWidth, scrollHeight },
    canvas: { ...boxOf(all("canvas")[0]), name: "the canvas" },
    controls: all("button, input").map(boxOf),
    legend: all(".legend p, .legend ol").map(lettersOf),
    labels: all("dt").map(lettersOf),
    figures: all("dd").map(lettersOf),
    title: all("h1").map(lettersOf),
    hint: all("hgroup p").map(lettersOf),
    heading: all("h1, hgroup p").map(boxOf),
    readout: all(".figures, .legend").map(boxOf),
    withinReadout: all(".figures div, .legend > *").map(boxOf),
    overflowing: all("header, hgroup, hgroup p, .figures, .legend, footer")
      .filter(found => found.scrollWidth > found.clientWidth)
      .map(nameOf),
  };
}

const mustFit = (width, height) => (width >= 320 && height >= 480) || (width >= 568 && height >= 320);
const overlap = (a, b) => a.left < b.right && b.left < a.right && a.top < b.bottom && b.top < a.bottom;

function* clashes(parts, room) {
  for (const [index, box] of parts.entries()) {
    if (box.left < 0 || box.top < 0 || box.right > room.clientWidth || box.bottom > room.scrollHeight) yield `${box.name} is cut off`;
    for (const other of parts.slice(0, index)) if (overlap(box, other)) yield `${box.name} overlaps ${other.name}`;
  }
}

// Gives all that's wrong with what was measured, by the README's limits.
function* faultsIn(seen, width, height) {
  const { room, canvas, controls, legend, labels, figures, title, hint, heading, readout, withinReadout } = seen;
  if ([controls, legend, labels, figures].map(boxes => boxes.length).join() !== "14,1,4,4") yield "a part is missing";

  // The README promises 8 pixels, and all but a narrow phone have room for more.
  const leastGap = width >= 568 ? 12 : 8;
  for (const row of [labels, figures]) {
    for (const [before, box] of row.slice(1).entries()) if (box.left - row[before].right < leastGap) yield `${box.name} is crowded`;
  }

  for (const name of seen.overflowing) yield `${name} is too narrow for what's in it`;
  if (room.scrollWidth > room.clientWidth) yield "it scrolls sideways";
  if (mustFit(width, height) && room.scrollHeight > room.clientHeight) yield "it scrolls";
  if (mustFit(width, height) ? canvas.height <= height / 2 : canvas.height < 150) yield `the canvas is ${canvas.height} tall`;
  if (height >= 550 && hint.length === 0) yield "there's no hint";
  if (height > 610 && title.length === 0) yield "there's no title";
  yield* clashes([canvas, ...controls, ...legend, ...labels, ...figures, ...title, ...hint], room);
  for (const boxes of [readout, withinReadout]) yield* clashes([canvas, ...controls, ...heading, ...boxes], room);
}

// Tries each hint and each legend, while the figures grow.
async function faultsAt(page, width, height) {
  await page.resize(width, height);
  const views = [];
  for (const [tool, tint, figures] of [["Blow", "Sides", young], ["Pop", "Pressure", nineDigits], ["Wet", "Dye", tenDigits]]) {
    await page.choose(tool);
    await page.choose(tint);
    views.push(await page.run(measure, figures));
  }

  const faults = views.flatMap(seen => [...faultsIn(seen, width, height)]);
  if (new Set(views.map(seen => JSON.stringify(seen.canvas))).size > 1) faults.push("the frame moves");
  return [...new Set(faults)].map(fault => `${width} by ${height}: ${fault}`);
}

// A layout is tightest at its edges. So these are the sizes on each side of every one that the
// page's styles name, with the README's limits, some phones, and others at even steps.
async function windows(page) {
  const queries = await page.run(() => {
    const queriesIn = parent => [...(parent.cssRules ?? [])].flatMap(rule => [rule.media?.mediaText, ...queriesIn(rule)]);
    return [...document.styleSheets].flatMap(queriesIn).join();
  });

  assert(!/(min|max)-(width|height)/.test(queries), "This only reads queries such as (width <= 420px).");
  const named = (before, after) =>
    (queries.match(RegExp(`(?<=${before} )\\d+(?=px)|\\d+(?=px ${after})`, "g")) ?? []).map(Number);

  const sizes = (side, least, others) => {
    const edges = [
      ...named(`${side} (<=|>)`, `< ${side}`).flatMap(last => [last, last + 1]),
      ...named(`${side} (>=|<)`, `<= ${side}`).flatMap(first => [first - 1, first]),
    ];

    assert(edges.length > 0);
    return [...new Set([least, ...edges, ...others])].filter(size => size >= least);
  };

  const widths = sizes("width", 320, [341, 375, 480, 567, 568, 600, 667, 750, 844, 900, 960, 1060, 1920]);
  const heights = sizes("height", 162, [320, 340, 375, 454, 480, 550, 553, 568, 600, 640, 1080]);
  const tall = [320, 360, 390, 768].map(width => [width, 800]);
  return [...widths.flatMap(width => heights.map(height => [width, height])), ...tall];
}

// Forced colors give the buttons borders, which makes their rows longer.
for (const [hasTouchScreen, theme] of [[true, null], [false, null], [true, "dark"]]) {
  await withPage({ hasTouchScreen }, async page => {
    await page.forceColors(theme);
    const faults = [];
    for (const [width, height] of await windows(page)) faults.push(...(await faultsAt(page, width, height)));
    const device = `a ${hasTouchScreen ? "finger" : "mouse"}${theme ? " and forced colors" : ""}`;
    assert(faults.length === 0, `${faults.length} faults with ${device}:\n${faults.slice(0, 20).join("\n")}`);
  });
}
