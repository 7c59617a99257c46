#!/usr/bin/env node
// A desktop's scrollbar takes up room, which a page test's doesn't.
import assert from "node:assert/strict";
import { test } from "node:test";
import { setTimeout as sleep } from "node:timers/promises";
import { isDeepStrictEqual } from "node:util";
import { openDesktop } from "./support/chromium.mjs";

for (const [width, height] of [[1400, 900], [1400, 905], [1280, 820]]) {
  test(`at ${width} by ${height}, a line ends where the mouse does`, async (t) => {
    const tab = await openDesktop(t, width, height);
    assert.equal((await tab.box("html")).width, width - 15);
    const map = await tab.box("#map");
    const [start, end] = [await tab.placeOf(370, 235), await tab.placeOf(455, 235)];
    await tab.press(start);
    await tab.move(end);
    assert.deepEqual(await tab.box("#map"), map);
    await tab.release();
    assert.deepEqual(await tab.box("#map"), map);

    const cones = await tab.run(() => document.querySelector(".cone-line polyline").getAttribute("points"));
    assert.equal(cones, "370,235 392,235 414,235 436,235 455,235");
    await tab.choose("Skip to the score");
    assert.deepEqual(await tab.texts(".signpost.closed .name"), ["The Zip"]);
    assert.deepEqual(await tab.texts(".headline"), ["It helped! The town saves 112 minutes a night."]);
    assert.deepEqual(await tab.box("#map"), map);
  });
}

// Whether the page needs a scrollbar can depend on whether it has one, so these are the heights
// round the one at which it just fits.
async function heightsThatNearlyFit(tab, width) {
  await tab.resize(width, 2000);
  const { height } = await tab.box(".league");
  return [-25, -20, -15, -10, -5, -1, 0, 5].map((more) => Math.round(height) + more);
}

// The drag is on the grass, and it's canceled, so that it leaves the page as it was.
async function movesForADrag(tab, meanwhile = async () => {}) {
  const boxes = [await tab.box("#map")];
  const [start, end] = [await tab.placeOf(30, 200), await tab.placeOf(30, 400)];
  const steps = [() => tab.press(start), () => tab.move(end), meanwhile, () => tab.key("Escape", 27)];
  for (const step of steps) {
    await step();
    boxes.push(await tab.box("#map"));
  }

  await tab.release();
  return boxes.some((box) => !isDeepStrictEqual(box, boxes[0]));
}

for (const buttons of [["Little Braess"], ["My town"], ["My town", "Build"]]) {
  test(`in ${buttons.at(-1)}, the map keeps still in a window that the page nearly fits`, async (t) => {
    const tab = await openDesktop(t, 1400, 900);
    for (const button of buttons) await tab.choose(button);
    const unsteady = [];
    for (const width of [900, 1200, 1366, 1570]) {
      for (const height of await heightsThatNearlyFit(tab, width)) {
        await tab.resize(width, height);
        if (await movesForADrag(tab)) unsteady.push(`${width} by ${height}`);
      }
    }

    assert.deepEqual(unsteady, []);
  });
}

// The window is wider than the page, so that the wheel can be turned beside it.
const waysToScroll = {
  "the wheel": (tab) => tab.wheel(tab.pointer),
  "the wheel beside the page": (tab) => tab.wheel([20, 300]),
  "Page Down": (tab) => tab.key("PageDown", 34),
  "End": (tab) => tab.key("End", 35),
};

for (const [way, use] of Object.entries(waysToScroll)) {
  test(`${way} scrolls after a drag, but not during one`, async (t) => {
    const tab = await openDesktop(t, 1920, 500);
    const scroll = () => use(tab).then(() => sleep(300));
    assert.equal(await movesForADrag(tab, scroll), false);
    await scroll();
    assert.notEqual(await tab.run(() => scrollY), 0);
  });
}
