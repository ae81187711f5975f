// Serves the built page, and drives it in Chromium for the scripts beside this file.
import assert from "node:assert/strict";
import { spawn } from "node:child_process";
import { once } from "node:events";
import { mkdtemp, readFile, rm } from "node:fs/promises";
import { createServer } from "node:http";
import { tmpdir } from "node:os";
import { extname, join } from "node:path";

const types = { ".html": "text/html", ".js": "text/javascript", ".css": "text/css", ".svg": "image/svg+xml" };
const server = createServer(async (request, response) => {
  const path = request.url === "/" ? "/index.html" : new URL(request.url, "http://site").pathname;
  const body = await readFile(join(process.env.SITE, path)).catch(() => null);
  response.writeHead(body ? 200 : 404, { "content-type": types[extname(path)] ?? "application/octet-stream" });
  response.end(body);
}).listen(0, "127.0.0.1");
await once(server, "listening");

// Chromium is driven by its DevTools protocol, over a pipe. It ends when that's closed.
const profile = await mkdtemp(join(tmpdir(), "pixels-"));
const flags = ["--headless", "--remote-debugging-pipe", "--hide-scrollbars", `--user-data-dir=${profile}`];

// Without a window it would say that it has no mouse, and leave out the styles for one.
flags.push("--blink-settings=primaryHoverType=2,availableHoverTypes=2,primaryPointerType=4,availablePointerTypes=4");
if (process.getuid() === 0) flags.push("--no-sandbox");
const chromium = spawn(process.env.CHROME_PATH ?? process.env.CHROME ?? "chromium", flags, {
  stdio: ["ignore", "ignore", "ignore", "pipe", "pipe"],
});
setTimeout(() => assert.fail("Chromium stopped answering"), 180_000).unref();

const waiting = [];
let unread = "", sessionId;
chromium.stdio[4].setEncoding("utf8").on("data", (text) => {
  const messages = (unread + text).split("\0");
  unread = messages.pop();
  for (const message of messages.map((it) => JSON.parse(it))) waiting[message.id]?.(message);
});

export async function send(method, params = {}) {
  const reply = await new Promise((resolve) => {
    const id = waiting.push(resolve) - 1;
    chromium.stdio[3].write(JSON.stringify({ id, method, params, sessionId }) + "\0");
  });
  assert.ifError(reply.error ?? reply.result.exceptionDetails?.exception.description);
  return reply.result;
}

export async function inPage(code, ...values) {
  const expression = `(${code})(...${JSON.stringify(values)})`;
  return (await send("Runtime.evaluate", { expression, awaitPromise: true, returnByValue: true })).result.value;
}

export async function waitFor(selector) {
  while (!(await inPage((it) => document.querySelector(it) !== null, selector))) {
    await new Promise((resolve) => setTimeout(resolve, 20));
  }
}

export async function click(selector) {
  await waitFor(selector);
  await inPage((it) => document.querySelector(it).click(), selector);
}

export async function typeOver(selector, text) {
  await inPage((it) => document.querySelector(it).select(), selector);
  await send("Input.insertText", { text });
}

// Presses Escape, and waits until what was open has gone.
export async function dismiss(selector) {
  await send("Input.dispatchKeyEvent", { type: "keyDown", key: "Escape", windowsVirtualKeyCode: 27 });
  await waitFor(`body:not(:has(${selector}))`);
}

export function texts(selector) {
  return inPage((it) => [...document.querySelectorAll(it)].map((each) => each.textContent), selector);
}

// Waits until the page has been drawn.
export function nextFrame() {
  return inPage(() => new Promise((resolve) => requestAnimationFrame(() => setTimeout(resolve))));
}

export function finishAnimations() {
  return inPage(() => document.getAnimations().forEach((animation) => animation.finish()));
}

export function resize(width, height) {
  return send("Emulation.setDeviceMetricsOverride", { width, height, deviceScaleFactor: 1, mobile: false });
}

export function setColorScheme(value) {
  return send("Emulation.setEmulatedMedia", { features: [{ name: "prefers-color-scheme", value }] });
}

export const papers = {
  A4: { paperWidth: 8.27, paperHeight: 11.69 },
  "A4 on its side": { paperWidth: 8.27, paperHeight: 11.69, landscape: true },
  Letter: { paperWidth: 8.5, paperHeight: 11 },
  A5: { paperWidth: 5.83, paperHeight: 8.27 },
};

// Prints as Ctrl+P does, and returns the PDF. Backgrounds are left off unless the options ask for them.
export async function print(options) {
  const { data } = await send("Page.printToPDF", { printBackground: false, ...options });
  return Buffer.from(data, "base64");
}

// Reloads the page with this exercise saved. It has to have a search, which shows when it has loaded.
export async function openSaved(exercise) {
  await inPage((text) => localStorage.setItem("exercise", text), JSON.stringify(exercise));
  await send("Page.navigate", { url: await inPage(() => location.href) });
  await waitFor("#log li");
}

// Opens the page, runs the checks, and stops Chromium and the server.
export async function withPage(check) {
  try {
    const { targetId } = await send("Target.createTarget", { url: "about:blank" });
    ({ sessionId } = await send("Target.attachToTarget", { targetId, flatten: true }));
    await send("Page.navigate", { url: `http://127.0.0.1:${server.address().port}/` });
    await waitFor("#outside");
    await check();
  } finally {
    chromium.kill();
    await once(chromium, "exit");
    server.close();
    await rm(profile, { recursive: true, force: true, maxRetries: 10 });
  }
}
