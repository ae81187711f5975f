// Serves the built page, and drives it in Chromium for the scripts beside this file.
import assert from "node:assert/strict";
import { spawn } from "node:child_process";
import { once } from "node:events";
import { mkdtemp, readFile, rm } from "node:fs/promises";
import { createServer } from "node:http";
import { tmpdir } from "node:os";
import { extname, join } from "node:path";

const types = { ".html": "text/html", ".js": "text/javascript", ".css": "text/css", ".svg": "image/svg+xml" };
const server = createServer(async (request, response) => {
  const path = request.url === "/" ? "/index.html" : new URL(request.url, "http://site").pathname;
  const body = await readFile(join(process.env.SITE, path)).catch(() => null);
  response.writeHead(body ? 200 : 404, { "content-type": types[extname(path)] ?? "application/octet-stream" });
  response.end(body);
}).listen(0, "127.0.0.1");
await once(server, "listening");

// Chromium is driven by its DevTools protocol, over a pipe. It ends when that's closed.
const profile = await mkdtemp(join(tmpdir(), "pixels-"));
const flags = ["--headless", "--remote-debugging-pipe", "--hide-scrollbars", `--user-data-dir=${profile}`];

// Without a window it would say that it has no mouse, and leave out the styles for one.
flags.push("--blink-settings=primaryHoverType=2,availableHoverTypes=2,primaryPointerType=4,availablePointerTypes=4");
if (process.getuid() === 0) flags.push("--no-sandbox");
const chromium = spawn(process.env.CHROME_PATH ?? process.env.CHROME ?? "chromium", flags, {
  stdio: ["ignore", "ignore", "ignore", "pipe", "pipe"],
});
setTimeout(() => assert.fail("Chromium stopped answering"), 180_000).unref();

const waiting = [];
let unread = "", sessionId;
chromium.stdio[4].setEncoding("utf8").on("data", (text) => {
  const messages = (unread + text).split("\0");
  unread = messages.pop();
  for (const message of messages.map((it) => JSON.parse(it))) waiting[message.id]?.(message);
});

export async function send(method, params = {}) {
  const reply = await new Promise((resolve) => {
    const id = waiting.push(resolve) - 1;
    chromium.stdio[3].write(JSON.stringify({ id, method, params, sessionId }) + "\0");
  });
  assert.ifError(reply.error ?? reply.result.exceptionDetails?.exception.description);
  return reply.result;
}

export async function inPage(code, ...values) {
  const expression = `(${code})(...${JSON.stringify(values)})`;
  return (await send("Runtime.evaluate", { expression, awaitPromise: true, returnByValue: true })).result.value;
}

export async function waitFor(selector) {
  while (!(await inPage((it) => document.querySelector(it) !== null, selector))) {
    await new Promise((resolve) => setTimeout(resolve, 20));
  }
}

export async function click(selector) {
  await waitFor(selector);
  await inPage((it) => document.querySelector(it).click(), selector);
}

export async function pressEscape() {
  await send("Input.dispatchKeyEvent", { type: "keyDown", key: "Escape", windowsVirtualKeyCode: 27 });
}

// Opens the page, runs the checks, and stops Chromium and the server.
export async function withPage(check) {
  try {
    const { targetId } = await send("Target.createTarget", { url: "about:blank" });
    ({ sessionId } = await send("Target.attachToTarget", { targetId, flatten: true }));
    await send("Page.navigate", { url: `http://127.0.0.1:${server.address().port}/` });
    await waitFor("#outside");
    await check();
  } finally {
    chromium.kill();
    await once(chromium, "exit");
    server.close();
    await rm(profile, { recursive: true, force: true, maxRetries: 10 });
  }
}
