#!/usr/bin/env node
// A browser that refuses to write to the clipboard, which the page tests can't be.
import assert from "node:assert/strict";
import { captionOf } from "./helpers/audience.mjs";
import { runInChromium } from "./helpers/chromium.mjs";

await runInChromium({
  async "if the browser won't copy the caption, the page says so"(tab) {
    await tab.run(() => {
      navigator.clipboard.writeText = () => Promise.reject(new DOMException("", "NotAllowedError"));
      document.execCommand = () => false;
    });
    await tab.press("a");
    await tab.waitFor(".syllable");
    await tab.click("Copy caption");
    await tab.waitFor(".toast");
    const message = await tab.run(() => document.querySelector(".toast").textContent);
    assert.ok(message.includes("This browser wouldn't copy the caption."), message);
    assert.equal(await captionOf(tab), "HA");
  },
});
