#!/usr/bin/env node
// A browser may refuse to copy, which a page test's browser never does.
import assert from "node:assert/strict";
import { test } from "node:test";
import { openDesktop } from "./support/chromium.mjs";

function refuseToCopy() {
  const refuse = () => Promise.reject(new DOMException("Refused", "NotAllowedError"));
  Object.assign(navigator.clipboard, { write: refuse, writeText: refuse });
  document.execCommand = () => false;
}

test("a browser that won't copy a link says so, and keeps the score", async (t) => {
  const tab = await openDesktop(t, 1280, 800);
  await tab.run(refuseToCopy);
  await tab.press(await tab.placeOf(370, 235));
  await tab.move(await tab.placeOf(530, 235));
  await tab.release();
  await tab.choose("Skip to the score");
  await tab.choose("Share this line");
  await tab.waitFor("[data-kind]");

  const notices = (await tab.texts("[data-kind]")).map((toast) => toast.replace("×", "").trim());
  assert.deepEqual(notices, ["This browser wouldn't copy the link."]);
  assert.deepEqual(await tab.texts(".headline"), ["It helped! The town saves 112 minutes a night."]);
});
