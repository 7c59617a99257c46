#!/usr/bin/env node
// A phone makes room for a page that's too wide for it, which a page test's browser doesn't.
import assert from "node:assert/strict";
import { test } from "node:test";
import { openPhone } from "./support/chromium.mjs";

async function openBuilder(t, width, height) {
  const tab = await openPhone(t, width, height);
  await tab.choose("My town");
  await tab.choose("Build");
  return tab;
}

async function swipeUpFromTheTabs(tab) {
  const tabs = await tab.box(".fixtures");
  await tab.swipe([tabs.x + 100, tabs.y + tabs.height - 10], 0, -200);
}

test("a junction that's dragged after a swipe goes where the finger does", async (t) => {
  const tab = await openBuilder(t, 390, 800);
  await swipeUpFromTheTabs(tab);
  const map = await tab.box("#map");
  const [x, y] = await tab.placeOf(450, 110);
  await tab.press([x, y]);
  await tab.move([x, y + 30]);
  assert.deepEqual(await tab.box("#map"), map);
  await tab.release();

  const saved = await tab.run(() => JSON.parse(localStorage.my_town));
  assert.deepEqual(saved.town.junctions[1], { x: 499, y: 110 });
});

async function drawAcrossTheZip(tab) {
  await tab.run(() => document.querySelector("#map").scrollIntoView());
  await tab.press(await tab.placeOf(370, 235));
  await tab.move(await tab.placeOf(530, 235));
  await tab.release();
}

const choosing = (label) => (tab) => tab.choose(label);

// Each screen is reached from the one before.
const screens = {
  "the league": async () => {},
  "drivers who are switching": drawAcrossTheZip,
  "a gold": choosing("Skip to the score"),
  "My town": choosing("My town"),
  "a best in My town": async (tab) => {
    await drawAcrossTheZip(tab);
    await tab.choose("Skip to the score");
  },
  "Build": choosing("Build"),
  "a junction's form": choosing("2"),
  "a challenge with the widest name": async (tab) => {
    const town = await tab.run(() => {
      localStorage.my_town = localStorage.my_town.replace("Little Braess", "W".repeat(20));
      return localStorage.my_town;
    });
    await tab.visit(`/?challenge=${Buffer.from(town).toString("base64url")}`);
    await tab.waitFor(".town-bar");
  },
  "the question before copying it": choosing("Copy to My town"),
};

// These are every other width that a phone might have, and then each side of a change of layout.
const widths = [320, ...Array.from({ length: 60 }, (_, step) => 321 + 2 * step)];
widths.push(460, 480, 481, 540, 600, 601, 667, 760, 761, 844, 940, 941, 1024);

function whatSticksOut(width) {
  const cutOff = [...document.querySelectorAll("button, dialog, hgroup")].filter((part) => {
    const { left, right } = part.getBoundingClientRect();
    return left < 0 || right > width || part.scrollWidth > part.clientWidth;
  });
  const names = cutOff.map((part) => part.ariaLabel ?? part.textContent.trim().slice(0, 15));
  return document.documentElement.scrollWidth > width ? [...names, "the page"] : names;
}

test("from 320 wide up, every button fits, and no screen scrolls sideways", async (t) => {
  const tab = await openPhone(t, 390, 800);
  const misfits = [];
  for (const [screen, reach] of Object.entries(screens)) {
    await reach(tab);
    for (const width of widths) {
      await tab.resize(width, 800);
      const parts = await tab.run(whatSticksOut, width);
      if (parts.length > 0) misfits.push(`${parts.join(" and ")} in ${screen}, at ${width}`);
    }
  }

  assert.deepEqual(misfits, []);
});

// Large text, or a font that wasn't tried, could still make a page too wide.
for (const [width, height] of [[320, 640], [390, 800], [844, 390]]) {
  for (const isTooWide of [false, true]) {
    const page = isTooWide ? "a page that's too wide" : "the page";
    test(`at ${width} by ${height}, the map keeps still for a drag on ${page}`, async (t) => {
      const tab = await openBuilder(t, width, height);
      if (isTooWide) await tab.run(() => (document.querySelector("h1").style.minWidth = "100vw"));
      await swipeUpFromTheTabs(tab);
      for (const mode of ["Build", "Play", "Play"]) {
        await tab.choose(mode);
        const map = await tab.box("#map");
        const path = [await tab.placeOf(370, 235), await tab.placeOf(530, 235)];
        await tab.press(path[0]);
        for (const place of path) {
          await tab.move(place);
          assert.deepEqual(await tab.box("#map"), map);
        }

        await tab.release();
        if (mode === "Play") await tab.choose("Skip to the score");
      }
    });
  }
}

// Each browser has its own limit on a tap's slip, which may be less than the page's.
test("a tap opens a junction even if the browser sends no click for it", async (t) => {
  const tab = await openBuilder(t, 390, 800);
  await tab.run(() => addEventListener("touchend", (event) => event.preventDefault()));
  await tab.press(await tab.placeOf(450, 110));
  await tab.release();
  await tab.waitFor("dialog[open]");
  assert.deepEqual(await tab.texts("dialog h2"), ["Junction 2"]);
});
