#!/usr/bin/env node
// A phone makes room for a page that's too wide for it, which a page test's browser doesn't.
import assert from "node:assert/strict";
import { test } from "node:test";
import { openPhone } from "./support/chromium.mjs";

async function openBuilder(t, width, height) {
  const tab = await openPhone(t, width, height);
  await tab.choose("My town");
  await tab.choose("Build");
  return tab;
}

async function swipeUpFromTheTabs(tab) {
  const tabs = await tab.box(".fixtures");
  await tab.swipe([tabs.x + 100, tabs.y + tabs.height - 10], 0, -200);
}

test("a junction that's dragged after a swipe goes where the finger does", async (t) => {
  const tab = await openBuilder(t, 390, 800);
  await swipeUpFromTheTabs(tab);
  const map = await tab.box("#map");
  const [x, y] = await tab.placeOf(450, 110);
  await tab.press([x, y]);
  await tab.move([x, y + 30]);
  assert.deepEqual(await tab.box("#map"), map);
  await tab.release();

  const saved = await tab.run(() => JSON.parse(localStorage.my_town));
  assert.deepEqual(saved.town.junctions[1], { x: 499, y: 110 });
});
