#!/usr/bin/env node
// Plays the built page in Chromium, in real time. The page tests use a fake speaker, so this is
// what checks that the real one sends out one sound for each syllable of the caption.
import assert from "node:assert/strict";
import { spawn } from "node:child_process";
import { once } from "node:events";
import { mkdtemp, readFile, rm } from "node:fs/promises";
import { createServer } from "node:http";
import { tmpdir } from "node:os";
import { join } from "node:path";
import { setTimeout as sleep } from "node:timers/promises";

async function serveFile(request, response) {
  const name = request.url === "/" ? "index.html" : request.url;
  const body = await readFile(join(process.env.SITE, name)).catch(() => null);
  const type = name.endsWith(".js") ? "text/javascript" : "text/html";
  response.writeHead(body ? 200 : 404, { "content-type": type }).end(body);
}

// Returns a function that sends Chromium a DevTools command, and waits for its result.
function connect(browser) {
  const waiting = [];
  let unread = "";
  browser.stdio[4].setEncoding("utf8").on("data", (text) => {
    const messages = (unread + text).split("\0");
    unread = messages.pop();
    for (const reply of messages.map((it) => JSON.parse(it))) waiting[reply.id]?.(reply.result);
  });
  return (method, params, sessionId) =>
    new Promise((resolve) => {
      const id = waiting.push(resolve) - 1;
      browser.stdio[3].write(JSON.stringify({ id, method, params, sessionId }) + "\0");
    });
}

// This runs in the page, and notes the peak of each sound that starts on a running output.
function listen() {
  const { connect, start } = AudioBufferSourceNode.prototype;
  window.peaks = [];
  AudioBufferSourceNode.prototype.connect = function (target) {
    this.isConnected = target === this.context.destination;
    return connect.call(this, target);
  };
  AudioBufferSourceNode.prototype.start = function () {
    if (this.isConnected && this.context.state === "running") {
      window.peaks.push(Math.max(...this.buffer.getChannelData(0)));
    }
    start.call(this);
  };
}

async function until(event, hasHappened) {
  const deadline = Date.now() + 30_000;
  while (!(await hasHappened())) {
    assert.ok(Date.now() < deadline, `gave up waiting until ${event}`);
    await sleep(50);
  }
}

async function play(send, url) {
  const { targetId } = await send("Target.createTarget", { url: "about:blank" });
  const { sessionId } = await send("Target.attachToTarget", { targetId, flatten: true });
  const tab = (method, params) => send(method, params, sessionId);
  const ask = async (expression) =>
    (await tab("Runtime.evaluate", { expression, returnByValue: true })).result.value;
  const count = (selector) => ask(`document.querySelectorAll("${selector}").length`);
  const key = (type) => tab("Input.dispatchKeyEvent", { type, key: "a", code: "KeyA", text: "a" });

  await tab("Page.enable");
  await tab("Page.addScriptToEvaluateOnNewDocument", { source: `(${listen})()` });
  await tab("Page.navigate", { url });
  await until("the page is drawn", () => count(".key"));
  await key("keyDown");
  await until("the singer gasps", () => count(".syllable.gasp"));
  await key("keyUp");
  await until("the laugh stops", async () => (await count(".fountain")) === 0);

  const peaks = await ask("peaks");
  assert.equal(peaks.length, await count(".syllable"));
  assert.ok(peaks.every((peak) => peak > 0.1 && peak < 1), `the peaks were ${peaks}`);
}

const server = createServer(serveFile).listen(0, "127.0.0.1");
await once(server, "listening");
server.unref();
const profile = await mkdtemp(join(tmpdir(), "laughing-machine-"));
const browser = spawn(
  process.env.CHROME_PATH ?? "chromium",
  ["--headless", "--no-sandbox", "--remote-debugging-pipe", `--user-data-dir=${profile}`],
  { stdio: ["ignore", "ignore", "ignore", "pipe", "pipe"], timeout: 120_000 },
);
const send = connect(browser);
try {
  await play(send, `http://127.0.0.1:${server.address().port}/`);
} finally {
  send("Browser.close");
  await once(browser, "exit");
  server.close();
  await rm(profile, { recursive: true, force: true, maxRetries: 10 });
}
