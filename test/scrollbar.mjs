#!/usr/bin/env node
// A desktop's scrollbar takes up room, which a page test's doesn't.
import assert from "node:assert/strict";
import { test } from "node:test";
import { openDesktop } from "./support/chromium.mjs";

for (const [width, height] of [[1400, 900], [1400, 905], [1280, 820]]) {
  test(`at ${width} by ${height}, a line ends where the mouse does`, async (t) => {
    const tab = await openDesktop(t, width, height);
    assert.equal((await tab.box("html")).width, width - 15);
    const map = await tab.box("#map");
    const [start, end] = [await tab.placeOf(370, 235), await tab.placeOf(455, 235)];
    await tab.press(start);
    await tab.move(end);
    assert.deepEqual(await tab.box("#map"), map);
    await tab.release();

    const cones = await tab.run(() => document.querySelector(".cone-line polyline").getAttribute("points"));
    assert.equal(cones, "370,235 392,235 414,235 436,235 455,235");
    await tab.choose("Skip to the score");
    assert.deepEqual(await tab.texts(".signpost.closed .name"), ["The Zip"]);
    assert.deepEqual(await tab.texts(".headline"), ["It helped! The town saves 112 minutes a night."]);
    assert.deepEqual(await tab.box("#map"), map);
  });
}
