#!/usr/bin/env node
// What the real speaker plays when its output is interrupted, is off or has stalled.
import assert from "node:assert/strict";
import { setTimeout as sleep } from "node:timers/promises";
import { captionOf, saveLaugh, waitForSilence, waitUntilSent } from "./helpers/audience.mjs";
import { expectCaptioned, expectOneVoice, hearOut, runWithMicrophone } from "./helpers/checks.mjs";
import { until } from "./helpers/chromium.mjs";
import { readAlerts, readCaption, stall } from "./helpers/in_page.mjs";

await runWithMicrophone({
  async "a sound that's interrupted finishes before the next"(tab) {
    await tab.press("a");
    await tab.waitFor(".syllable");
    await tab.run(() => output.suspend());
    await until("the singer stops", async () => (await tab.count(".fountain")) === 0);
    await tab.press("s");
    await until("the singer goes on", async () => (await tab.count(".syllable")) === 2);
    assert.deepEqual((await hearOut(tab)).map((it) => it.word), ["HA", "HEE"]);
  },

  async "nothing is captioned while the browser refuses to start its sound"(tab) {
    await tab.run(() => (output.resume = () => new Promise(() => {})));
    await tab.press("a");
    await tab.waitFor(".prompter[role=alert]");
    assert.equal(await tab.count(".syllable"), 0);
  },

  async "the caption waits for an output that has stalled"(tab) {
    await tab.run(stall);
    await tab.keyDown("d");
    await waitUntilSent(tab, 2);
    await sleep(1000);
    assert.equal(await tab.run(() => sounds.length), 2);
    assert.equal(await tab.count(".syllable"), 0);
    await tab.run(() => output.resume());
    await until("the singer goes on", async () => (await tab.count(".syllable")) > 3);
    await tab.keyUp("d");
    await hearOut(tab);
  },

  async "keys that are pressed during a stall are captioned when they're heard"(tab) {
    await tab.press("a");
    await tab.waitFor(".syllable");
    await waitForSilence(tab);
    await tab.run(stall);
    await tab.press("s");
    await tab.press("d");
    await waitUntilSent(tab, 3);
    assert.equal(await captionOf(tab), "HA");
    await tab.waitFor(".prompter[role=alert]");
    assert.deepEqual(await tab.run(readAlerts), ["The sound is stuck."]);
    assert.equal(await captionOf(tab), "HA");

    await tab.run(() => output.resume());
    await waitForSilence(tab);
    assert.equal(await captionOf(tab), "HA HEE HO");
    assert.deepEqual(await tab.run(readAlerts), []);
    assert.deepEqual(await tab.run(() => sounds.map((it) => it.samples.length > 0)), [true, true, true]);
  },

  async "a sound hasn't begun if the clock is past its start by only a rounding error"(tab) {
    await tab.run(stall);
    await tab.press("a");
    await waitUntilSent(tab, 1);
    await tab.run(() => {
      Object.defineProperty(output, "currentTime", { value: output.currentTime + 1e-12 });
    });
    await sleep(200);
    assert.equal(await tab.count(".syllable"), 0);

    // Start over has to agree, or the next burst would be counted behind this one.
    await tab.click("Start over");
    await tab.press("d");
    await tab.waitFor(".prompter[role=alert]");
    const [first, second] = await tab.run(() => sounds);
    assert.equal(second.due, first.due);
  },

  async "starting over stops the sounds that are waiting"(tab) {
    await tab.run(stall);

    // With the output stalled, one sound is due and one is behind it, however slow the machine.
    await tab.press("a");
    await tab.press("s");
    await waitUntilSent(tab, 2);
    await tab.click("Start over");
    await tab.press("d");
    await tab.run(() => output.resume());
    await waitForSilence(tab);

    const [due, behind, ...later] = await tab.run(() => sounds);
    assert.equal(due.samples.length + behind.samples.length, 0, "a cleared burst was heard");
    const caption = await tab.run(readCaption);
    assert.deepEqual(caption, [{ word: "HO", kind: "belly" }]);
    await expectCaptioned(tab, later, caption);
    expectOneVoice(later, caption);
  },

  async "a breath is silent, whether the output stalls before it or during it"(tab) {
    const pause = async () => {
      await tab.run(stall);
      await sleep(500);
      await tab.run(() => output.resume());
    };

    await tab.keyDown("a");
    await waitUntilSent(tab, 2);
    await Promise.all([pause(), tab.press("b")]);
    await waitUntilSent(tab, 6);
    await tab.press("b");
    await until("the singer breathes again", () =>
      tab.run(() => sounds.filter((it) => it.breath).length === 2),
    );
    await pause();
    await waitUntilSent(tab, (await tab.run(() => sounds.length)) + 1);
    await tab.keyUp("a");
    await hearOut(tab);
  },

  async "a take is heard as it was rehearsed, though the output stalls"(tab) {
    await tab.click("The Baron");
    await tab.press("a");
    await tab.waitFor(".syllable");
    await until("the singer stops", async () => (await tab.count(".fountain")) === 0);
    for (const key of "sdf") await tab.press(key);
    await waitUntilSent(tab, 4);
    const caption = await hearOut(tab);
    const rehearsal = await saveLaugh(tab);
    await tab.click("Keep laugh");
    await tab.click("Start over");
    await tab.click("Little Pip");

    await tab.run(stall);
    await tab.press("1");
    await tab.waitFor(".prompter[role=alert]");
    await tab.run(() => output.resume());
    await waitUntilSent(tab, 8);
    await waitForSilence(tab);
    const sounds = (await tab.run(() => window.sounds)).slice(4);
    assert.deepEqual(await tab.run(readCaption), caption);
    assert.deepEqual(await saveLaugh(tab), rehearsal);
    await expectCaptioned(tab, sounds, caption);
    expectOneVoice(sounds, caption);
  },
});
