// Opens the built site in Chromium, for what a page test's browser leaves out: a scrollbar that
// takes up room, a phone's way of fitting a page to its screen, and a clipboard that refuses.
import { spawn } from "node:child_process";
import { once } from "node:events";
import { mkdtempSync, readFileSync, rmSync } from "node:fs";
import { createServer } from "node:http";
import { tmpdir } from "node:os";
import { extname, join } from "node:path";
import { after } from "node:test";
import { setTimeout as sleep } from "node:timers/promises";

const types = { ".html": "text/html", ".js": "text/javascript", ".svg": "image/svg+xml" };

const server = createServer((request, response) => {
  const { pathname } = new URL(request.url, "http://localhost");
  const file = join(process.env.SITE, pathname === "/" ? "index.html" : pathname);
  try {
    const body = readFileSync(file);
    response.writeHead(200, { "content-type": types[extname(file)] ?? "text/plain" }).end(body);
  } catch {
    response.writeHead(404).end();
  }
});
await once(server.listen(0, "127.0.0.1"), "listening");

const profile = mkdtempSync(join(tmpdir(), "cone-league-"));
const chromium = spawn(
  process.env.CHROME_PATH ?? "chromium",
  [
    "--headless",
    "--remote-debugging-pipe",
    "--disable-background-networking",
    "--disable-dev-shm-usage",
    "--force-prefers-reduced-motion",
    `--user-data-dir=${profile}`,
    ...(process.env.STET_NO_BROWSER_SANDBOX ? ["--no-sandbox"] : []),
  ],
  { stdio: ["ignore", "ignore", "ignore", "pipe", "pipe"] },
);

after(async () => {
  send("Browser.close");
  await once(chromium, "exit");
  server.close();
  rmSync(profile, { recursive: true, force: true, maxRetries: 10 });
});

// Chromium's protocol is JSON, with a zero byte after each message.
const awaited = new Map();
let lastId = 0;
let unread = "";

chromium.stdio[4].setEncoding("utf8").on("data", (text) => {
  const messages = (unread + text).split("\0");
  unread = messages.pop();
  for (const { id, result, error } of messages.map((message) => JSON.parse(message))) {
    if (error) awaited.get(id).reject(new Error(error.message));
    else awaited.get(id)?.resolve(result);
  }
});

function send(method, params = {}, sessionId = undefined) {
  const id = ++lastId;
  chromium.stdio[3].write(`${JSON.stringify({ id, method, params, sessionId })}\0`);
  return new Promise((resolve, reject) => awaited.set(id, { resolve, reject }));
}

// Each of these starts with nothing saved, and is closed when the test ends.
export const openPhone = (test, width, height) => open(test, true, width, height);
export const openDesktop = (test, width, height) => open(test, false, width, height);

async function open(test, isPhone, width, height) {
  const context = await send("Target.createBrowserContext");
  test.after(() => send("Target.disposeBrowserContext", context));
  const target = await send("Target.createTarget", { url: "about:blank", ...context });
  const { sessionId } = await send("Target.attachToTarget", { ...target, flatten: true });
  const tab = new Tab(sessionId, isPhone);
  await tab.send("Emulation.setTouchEmulationEnabled", { enabled: isPhone });
  await tab.resize(width, height);
  await tab.visit("/");
  return tab;
}

// Places are [x, y], in pixels on the screen. A phone's pointer is a finger.
class Tab {
  constructor(sessionId, isPhone) {
    this.send = (method, params) => send(method, params, sessionId);
    this.isPhone = isPhone;
  }

  // Calls a function in the page.
  async run(code, ...values) {
    const { result, exceptionDetails } = await this.send("Runtime.evaluate", {
      expression: `(${code})(...${JSON.stringify(values)})`,
      awaitPromise: true,
      returnByValue: true,
    });
    if (exceptionDetails) throw new Error(exceptionDetails.exception.description);
    return result.value;
  }

  async step(method, params) {
    await this.send(method, params);
    await this.run(async () => {
      for (let frame = 0; frame < 2; frame++) await new Promise(requestAnimationFrame);
    });
  }

  async waitFor(selector) {
    for (let tries = 0; (await this.texts(selector)).length === 0; tries++) {
      if (tries === 600) throw new Error(`${selector} never appeared`);
      await sleep(50);
    }
  }

  async visit(address) {
    await this.send("Page.navigate", { url: `http://127.0.0.1:${server.address().port}${address}` });
    await this.waitFor("#map");
  }

  resize(width, height) {
    const metrics = { width, height, deviceScaleFactor: 1, mobile: this.isPhone };
    return this.step("Emulation.setDeviceMetricsOverride", metrics);
  }

  texts(selector) {
    const read = (all) => [...document.querySelectorAll(all)].map((it) => it.textContent.trim());
    return this.run(read, selector);
  }

  // Works a button without moving the pointer or scrolling.
  choose(label) {
    return this.run((wanted) => {
      const buttons = [...document.querySelectorAll("button")];
      buttons.find((button) => button.textContent.trim() === wanted).click();
      return new Promise(requestAnimationFrame);
    }, label);
  }

  box(selector) {
    return this.run((one) => {
      const { x, y, width, height } = document.querySelector(one).getBoundingClientRect();
      const { offsetLeft, offsetTop, scale } = visualViewport;
      const [left, top] = [(x - offsetLeft) * scale, (y - offsetTop) * scale];
      return { x: left, y: top, width: width * scale, height: height * scale };
    }, selector);
  }

  // Where a point of the town is now. A phone's map may be on its side.
  async placeOf(x, y) {
    const map = await this.box("#map");
    const [right, down] = map.height > map.width ? [1 - y / 600, x / 900] : [x / 900, y / 600];
    return [map.x + right * map.width, map.y + down * map.height];
  }

  async press(place) {
    if (!this.isPhone) await this.mouse("mouseMoved", place, { button: "none" });
    await (this.isPhone ? this.touch("touchStart", place) : this.mouse("mousePressed", place));
  }

  move(place) {
    return this.isPhone ? this.touch("touchMove", place) : this.mouse("mouseMoved", place);
  }

  release() {
    return this.isPhone ? this.touch("touchEnd") : this.mouse("mouseReleased", this.pointer);
  }

  // The finger rests before it lifts, so that the page doesn't go on scrolling.
  async swipe([x, y], right, down) {
    await this.press([x, y]);
    for (const share of [0.25, 0.5, 0.75, 1]) await this.move([x + right * share, y + down * share]);
    await sleep(200);
    await this.release();
  }

  wheel(place) {
    return this.mouse("mouseWheel", place, { deltaX: 0, deltaY: 100 });
  }

  async key(key, windowsVirtualKeyCode) {
    await this.send("Input.dispatchKeyEvent", { type: "keyDown", key, windowsVirtualKeyCode });
    await this.step("Input.dispatchKeyEvent", { type: "keyUp", key, windowsVirtualKeyCode });
  }

  touch(type, ...places) {
    const touchPoints = places.map(([x, y]) => ({ x, y }));
    return this.step("Input.dispatchTouchEvent", { type, touchPoints });
  }

  mouse(type, [x, y], more = { button: "left", clickCount: 1 }) {
    this.pointer = [x, y];
    return this.step("Input.dispatchMouseEvent", { type, x, y, ...more });
  }
}
