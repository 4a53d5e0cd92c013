#!/usr/bin/env node
// A drag with the right button moves the picture, and sets no stake. A page test can't hold that
// button down, so this drives the built site in Chromium, through its debugging pipe.
import assert from "node:assert/strict";
import { spawn } from "node:child_process";
import { once } from "node:events";
import { mkdtemp, readFile, rm } from "node:fs/promises";
import { createServer } from "node:http";
import { tmpdir } from "node:os";
import { extname, join } from "node:path";

const types = { ".html": "text/html", ".js": "text/javascript", ".css": "text/css" };
const server = createServer(async (request, response) => {
  const path = new URL(request.url, "http://site").pathname.replace(/^\/$/, "/index.html");
  const body = await readFile(join(process.env.SITE, path)).catch(() => null);
  response.writeHead(body ? 200 : 404, { "content-type": types[extname(path)] ?? "" }).end(body);
}).listen(0, "127.0.0.1");
await once(server, "listening");

const profile = await mkdtemp(join(tmpdir(), "right-drag-"));
const chromium = spawn(
  process.env.CHROME_PATH ?? "chromium",
  [
    "--headless",
    "--remote-debugging-pipe",
    "--disable-background-networking",
    `--user-data-dir=${profile}`,
    "--enable-unsafe-webgpu",
    "--enable-features=Vulkan",
    "--use-vulkan=swiftshader",
    "--use-angle=swiftshader",
    "--use-webgpu-adapter=swiftshader",
    // Root can't have Chromium's sandbox.
    ...(process.getuid() === 0 ? ["--no-sandbox"] : []),
  ],
  { stdio: ["ignore", "ignore", "ignore", "pipe", "pipe"], timeout: 540_000 },
);
const exited = once(chromium, "exit");

const waiting = new Map();
let unread = "", lastId = 0, sessionId;
chromium.stdio[4].setEncoding("utf8").on("data", text => {
  const messages = (unread + text).split("\0");
  unread = messages.pop();
  for (const message of messages.map(JSON.parse)) waiting.get(message.id)?.(message);
});

async function send(method, params = {}) {
  const id = ++lastId;
  chromium.stdio[3].write(JSON.stringify({ id, method, params, sessionId }) + "\0");
  const reply = await Promise.race([new Promise(resolve => waiting.set(id, resolve)), exited]);
  assert.ok(reply.result && !reply.result.exceptionDetails, `${method}: ${JSON.stringify(reply)}`);
  return reply.result;
}

async function inPage(action, ...values) {
  const expression = `(${action})(...${JSON.stringify(values)})`;
  const { result } = await send("Runtime.evaluate", { expression, awaitPromise: true, returnByValue: true });
  return result.value;
}

const frames = count => inPage(async count => {
  for (let k = 0; k < count; k++) await new Promise(requestAnimationFrame);
}, count);

const textOf = selector => inPage(selector => document.querySelector(selector)?.innerText, selector);

const mouse = (type, x, y, button, buttons) =>
  send("Input.dispatchMouseEvent", { type, x, y, button, buttons, clickCount: 1 });

// The red of each pixel in a box of the window, row by row.
async function look(box) {
  await frames(3);
  const { data } = await send("Page.captureScreenshot");
  return inPage(async (data, { x, y, width, height }) => {
    const png = new Blob([Uint8Array.from(atob(data), letter => letter.charCodeAt(0))]);
    const pen = new OffscreenCanvas(width, height).getContext("2d");
    pen.drawImage(await createImageBitmap(png), -x, -y);
    const row = k => [...pen.getImageData(0, k, width, 1).data.filter((_, at) => at % 4 === 0)];
    return Array.from({ length: height }, (_, k) => row(k));
  }, data, box);
}

// How far the middle of a picture has to move, across and down, to match another best.
function shiftBetween(before, after) {
  let best = { difference: Infinity };
  for (let down = -5; down <= 5; down++) {
    for (let across = -120; across <= 120; across++) {
      let difference = 0;
      for (let y = 5; y < before.length - 5; y += 3) {
        for (let x = 120; x < before[y].length - 120; x++) {
          difference += Math.abs(before[y][x] - after[y + down][x + across]);
        }
      }
      if (difference < best.difference) best = { difference, shift: [across, down] };
    }
  }
  return best.shift;
}

try {
  const { targetId } = await send("Target.createTarget", { url: "about:blank" });
  ({ sessionId } = await send("Target.attachToTarget", { targetId, flatten: true }));
  await send("Emulation.setDeviceMetricsOverride", { width: 800, height: 480, deviceScaleFactor: 1, mobile: false });
  await send("Page.navigate", { url: `http://127.0.0.1:${server.address().port}/?bed=12` });
  while (!(await textOf(".ledger"))) await frames(1);
  for (const type of ["keyDown", "keyUp"]) await send("Input.dispatchKeyEvent", { type, key: "p", code: "KeyP" });
  assert.equal(await textOf("[aria-label=Pace] [aria-pressed=true]"), "Pause");

  // The drag is over unseen rock, where a stake would begin a road.
  const box = await inPage(() => document.querySelector("canvas").getBoundingClientRect().toJSON());
  const [x, y] = [Math.floor(box.right) - 10, Math.floor(box.top) + 10];
  await mouse("mouseMoved", x, y, "none", 0);
  await frames(3);
  assert.match(await textOf(".hint"), /^No miner has seen/);
  const ledger = await textOf(".ledger");

  // The view may still be pulling back until the button is down.
  await mouse("mousePressed", x, y, "right", 2);
  const before = await look(box);
  for (const moved of [20, 60, 100]) await mouse("mouseMoved", x - moved, y, "right", 2);
  await mouse("mouseReleased", x - 100, y, "right", 0);
  const after = await look(box);

  assert.deepEqual(shiftBetween(before, after), [-100, 0]);
  assert.equal(await textOf(".ledger"), ledger);
} finally {
  sessionId = undefined;
  await send("Browser.close").catch(() => chromium.kill());
  await exited;
  server.close();
  await rm(profile, { recursive: true, maxRetries: 10 });
}
