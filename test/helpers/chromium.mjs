// Opens the built page in Chromium, for the scripts in test/.
import assert from "node:assert/strict";
import { spawn } from "node:child_process";
import { once } from "node:events";
import { existsSync } from "node:fs";
import { mkdtemp, readFile, rm } from "node:fs/promises";
import { createServer } from "node:http";
import { tmpdir } from "node:os";
import { join } from "node:path";
import { setTimeout as sleep } from "node:timers/promises";

export async function until(event, hasHappened) {
  const deadline = Date.now() + 60_000;
  while (!(await hasHappened())) {
    assert.ok(Date.now() < deadline, `gave up waiting until ${event}`);
    await sleep(20);
  }
}

async function serveFile(request, response) {
  const name = request.url === "/" ? "index.html" : request.url;
  const folder = name === "/microphone.js" ? import.meta.dirname : process.env.SITE;
  const body = await readFile(join(folder, name)).catch(() => null);
  const type = name.endsWith(".js") ? "text/javascript" : "text/html";
  response.writeHead(body ? 200 : 404, { "content-type": type }).end(body);
}

// Returns a function that sends Chromium a DevTools command, and waits for its result.
function connect(browser) {
  const waiting = [];
  let unread = "";
  browser.stdio[4].setEncoding("utf8").on("data", (text) => {
    const messages = (unread + text).split("\0");
    unread = messages.pop();
    for (const reply of messages.map((it) => JSON.parse(it))) waiting[reply.id]?.(reply.result);
  });
  return (method, params, sessionId) =>
    new Promise((resolve) => {
      const id = waiting.push(resolve) - 1;
      browser.stdio[3].write(JSON.stringify({ id, method, params, sessionId }) + "\0");
    });
}

async function openTab(send, url, downloads) {
  const { targetId } = await send("Target.createTarget", { url: "about:blank" });
  const { sessionId } = await send("Target.attachToTarget", { targetId, flatten: true });
  const command = (method, params) => send(method, params, sessionId);

  // Calls a function in the page, and returns its result.
  async function run(work, ...values) {
    const { result, exceptionDetails } = await command("Runtime.evaluate", {
      expression: `(${work})(...${JSON.stringify(values)})`,
      awaitPromise: true,
      returnByValue: true,
    });
    assert.ok(!exceptionDetails, result.description);
    return result.value;
  }

  function sendKey(type, key) {
    const code = key.length === 1 ? `Key${key.toUpperCase()}` : key;
    return command("Input.dispatchKeyEvent", { type, key, code });
  }

  function middleOf(selector) {
    const box = document.querySelector(selector).getBoundingClientRect();
    return { x: box.x + box.width / 2, y: box.y + box.height / 2 };
  }

  async function sendMouse(type, selector) {
    const point = await run(middleOf, selector);
    return command("Input.dispatchMouseEvent", { type, ...point, button: "left", clickCount: 1 });
  }

  async function sendTouch(type, selector) {
    const touchPoints = selector ? [await run(middleOf, selector)] : [];
    return command("Input.dispatchTouchEvent", { type, touchPoints });
  }

  const count = (selector) => run((it) => document.querySelectorAll(it).length, selector);
  const waitFor = (selector) => until(`the page shows ${selector}`, () => count(selector));
  await command("Page.navigate", { url });
  await waitFor(".key");
  return {
    run,
    count,
    waitFor,
    keyDown: (key) => sendKey("keyDown", key),
    keyUp: (key) => sendKey("keyUp", key),
    press: (key) => Promise.all([sendKey("keyDown", key), sendKey("keyUp", key)]),
    mouseDown: (selector) => sendMouse("mousePressed", selector),
    mouseUp: () => sendMouse("mouseReleased", "html"),
    fingerDown: (selector) => sendTouch("touchStart", selector),
    fingerUp: () => sendTouch("touchEnd"),
    click: (label) =>
      run((text) => {
        [...document.querySelectorAll("button")].find((it) => it.textContent === text).click();
      }, label),
    // This clicks the field as a person would, which lets the page start its sound.
    async type(selector, text) {
      await run((it) => document.querySelector(it).scrollIntoView(), selector);
      for (const type of ["mousePressed", "mouseReleased"]) await sendMouse(type, selector);
      await command("Input.insertText", { text });
    },
    // Goes to another page, does `whileAway`, and comes back to this one as it was left.
    async leave(whileAway) {
      const { currentIndex, entries } = await command("Page.getNavigationHistory");
      await command("Page.navigate", { url: "about:blank" });
      await until("the page has gone", async () => (await count(".key")) === 0);
      await whileAway();
      await command("Page.navigateToHistoryEntry", { entryId: entries[currentIndex].id });
      await waitFor(".key");
    },
    async takeDownload(name) {
      const file = join(downloads, name);
      await until(`${name} is saved`, () => existsSync(file) && !existsSync(`${file}.crdownload`));
      const bytes = await readFile(file);
      await rm(file);
      return bytes;
    },
    close: () => send("Target.closeTarget", { targetId }),
  };
}

// Runs each test in a new tab. `tests` has a function for each title.
export async function runInChromium(tests) {
  const server = createServer(serveFile).listen(0, "127.0.0.1");
  await once(server, "listening");
  server.unref();
  const profile = await mkdtemp(join(tmpdir(), "laughing-machine-"));
  const browser = spawn(
    process.env.CHROME_PATH ?? "chromium",
    ["--headless", "--no-sandbox", "--remote-debugging-pipe", `--user-data-dir=${profile}`],
    { stdio: ["ignore", "ignore", "ignore", "pipe", "pipe"], timeout: 300_000 },
  );
  const send = connect(browser);
  try {
    await send("Browser.setDownloadBehavior", { behavior: "allow", downloadPath: profile });
    for (const [title, test] of Object.entries(tests)) {
      console.log(title);
      const tab = await openTab(send, `http://127.0.0.1:${server.address().port}/`, profile);
      await test(tab);
      await tab.close();
    }
  } finally {
    send("Browser.close");
    await once(browser, "exit");
    server.close();
    await rm(profile, { recursive: true, force: true, maxRetries: 10 });
  }
}
