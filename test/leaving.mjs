#!/usr/bin/env node
// Leaving the page and coming back to it as it was left, which the page tests can't do.
import assert from "node:assert/strict";
import { setTimeout as sleep } from "node:timers/promises";
import { captionOf, waitForSilence, waitUntilSent } from "./helpers/audience.mjs";
import { runWithMicrophone } from "./helpers/checks.mjs";
import { until } from "./helpers/chromium.mjs";
import { readCaption, watchAir } from "./helpers/in_page.mjs";

await runWithMicrophone({
  async "a key that's let go on another page isn't down on coming back"(tab) {
    await tab.keyDown("a");
    await waitUntilSent(tab, 4);
    await tab.leave(() => tab.keyUp("a"));
    assert.equal(await tab.count(".key.down"), 0, "a key is still down");
    const sent = await tab.run(() => sounds.length);
    await until("the air is back", () =>
      tab.run(() => document.querySelector(".sign.air").textContent === "Air: 100"),
    );
    await tab.press("s");
    await waitForSilence(tab);
    assert.deepEqual((await tab.run(readCaption)).slice(sent), [{ word: "HEE", kind: "belly" }]);
  },

  async "a joke goes on in the same fit on coming back, with no air won"(tab) {
    await tab.run(watchAir);
    await tab.type(".jokes input", "ha".repeat(14));
    await tab.click("Tell my joke");
    await waitUntilSent(tab, 5);
    await tab.leave(() => sleep(5000));
    await waitUntilSent(tab, 14);
    await waitForSilence(tab);
    assert.equal(await captionOf(tab), "HA HA HA HA HA ha ha ha ha ha ha hhhah hhhah hhhah");
    assert.equal(await tab.count(".fit"), 1);
    const falling = [92, 84, 76, 68, 60, 54, 48, 42, 36, 30, 24, 18, 12, 6];
    assert.deepEqual((await tab.run(() => airs)).slice(0, 14), falling);
  },

  async "however the player leaves, every key, mouse button and finger is let go"(tab) {
    const lift = () => Promise.all([tab.keyUp("a"), tab.mouseUp(), tab.fingerUp()]);
    const fire = (name, selector) =>
      tab.run(
        (name, selector) =>
          document.querySelector(selector).dispatchEvent(new Event(name, { bubbles: true })),
        name,
        selector,
      );

    // Browsers differ in which of these they send, so each has to be enough. The browser's own menu
    // takes the keys as another window does.
    const signs = ["blur", "visibilitychange", "pagehide", "contextmenu"];
    for (const way of ["history", ...signs]) {
      await tab.keyDown("a");
      await tab.mouseDown(".key.hee");
      await tab.fingerDown(".key.ho");

      // A finger that's held down asks for a menu too, but these don't open one.
      for (const control of [".key.ho", ".key.breathe", ".stage"]) await fire("contextmenu", control);
      await until("all three are down", async () => (await tab.count(".key.down")) === 3);
      await (way === "history" ? tab.leave(lift) : fire(way, "h1"));
      await until(`${way} lets go of them`, async () => (await tab.count(".key.down")) === 0);
      await waitForSilence(tab);
      await lift();
      await tab.click("Start over");
    }
  },
});
