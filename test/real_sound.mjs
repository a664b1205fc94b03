#!/usr/bin/env node
// Plays the built page in Chromium, in real time, and records what reaches its output. The page
// tests use a fake speaker, so this is what checks that the real one plays what's captioned.
import assert from "node:assert/strict";
import {
  captionOf,
  ms,
  rate,
  saveLaugh,
  waitForSilence,
  waitUntilSent,
} from "./helpers/audience.mjs";
import {
  expectCaptioned,
  expectNoClick,
  expectOneVoice,
  hearOut,
  lengths,
  runWithMicrophone,
} from "./helpers/checks.mjs";
import { cutShort, readCaption } from "./helpers/in_page.mjs";

await runWithMicrophone({
  async "every kind of burst is heard as it's captioned"(tab) {
    for (let step = 0; step < 10; step++) await tab.press("ArrowRight");
    for (const key of "asdfg") await tab.keyDown(key);
    await tab.waitFor(".syllable");
    await tab.click("The Baron");
    await tab.waitFor(".syllable.blast");
    await tab.click("Little Pip");
    await tab.press("ArrowUp");
    await tab.waitFor(".syllable.gasp");
    for (const key of "asdfg") await tab.keyUp(key);

    const kinds = (await hearOut(tab)).map((it) => it.kind);
    assert.deepEqual(new Set(kinds), new Set(Object.keys(lengths)));
  },

  async "there's one voice on a page whose frames come late"(tab) {
    await tab.run(() => {
      window.hog = setInterval(() => {
        for (const end = performance.now() + 90; performance.now() < end; );
      }, 170);
    });
    await tab.keyDown("a");
    await tab.waitFor(".syllable.gasp");
    for (let breath = 0; breath < 3; breath++) {
      await tab.press("b");
      await waitUntilSent(tab, (await tab.run(() => sounds.length)) + 2);
    }
    await tab.keyUp("a");
    await tab.run(() => clearInterval(hog));
    await hearOut(tab);
  },

  async "starting over in the middle of a sound ends it soon, with no click or overlap"(tab) {
    await tab.press("a");
    await tab.waitFor(".syllable");
    await waitForSilence(tab);
    const times = [20, 40, 60, 80, 100, 120, 140].map((it) => it * ms);
    const numbers = await tab.run(cutShort, times, rate);
    await waitForSilence(tab);

    const sounds = await tab.run(() => window.sounds);
    for (const number of numbers) {
      const { end, cut } = sounds[number];
      expectNoClick(sounds[number]);
      assert.ok(end <= cut + 40 * ms, `a sound outlived its syllable by ${(end - cut) / ms} ms`);
      assert.ok(end <= (sounds[number + 1]?.start ?? end), "a sound ran into the next");
    }
  },

  async "a breath makes no sound, and is saved as silence"(tab) {
    await tab.press("a");
    await tab.waitFor(".syllable");
    await waitForSilence(tab);
    await tab.click("Start over");

    // These come in one turn of the page, so all are during the first burst on any machine.
    await tab.run(() => {
      for (const key of ["ha", "hee", "breathe"]) document.querySelector(`.key.${key}`).click();
    });
    await waitUntilSent(tab, 3);
    await waitForSilence(tab);
    const sounds = (await tab.run(() => window.sounds)).slice(1);
    const caption = await tab.run(readCaption);
    assert.equal(await captionOf(tab), "HA HEE");
    await expectCaptioned(tab, sounds, caption);
    expectOneVoice(sounds, caption);

    // The pause is longer if the breath had to wait for a slow output to begin the first burst.
    assert.ok((await saveLaugh(tab)).length >= 2 * lengths.belly + 400 * ms);
  },
});
