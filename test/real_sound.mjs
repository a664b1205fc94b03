#!/usr/bin/env node
// Plays the built page in Chromium, in real time, and records what reaches its output. The page
// tests use a fake speaker, so this is what checks that the real one plays what's captioned.
import assert from "node:assert/strict";
import { setTimeout as sleep } from "node:timers/promises";
import { runInChromium, until } from "./chromium.mjs";

// Times are counted in the saved file's samples.
const rate = 24_000;
const ms = rate / 1000;
const lengths = {
  belly: 240 * ms,
  chuckle: 180 * ms,
  giggle: 130 * ms,
  snort: 270 * ms,
  blast: 620 * ms,
  wheeze: 340 * ms,
  gasp: 660 * ms,
};

// This runs in the page. It gives the page an output at twice the file's rate, as most devices
// have, and records each thing that's connected to it on a separate input of the microphone.
async function listen(rate) {
  window.output = new AudioContext({ sampleRate: 2 * rate });
  await output.audioWorklet.addModule("/microphone.js");
  const microphone = new AudioWorkletNode(output, "microphone", { numberOfInputs: 64 });
  microphone.connect(output.destination);
  await output.suspend();
  window.AudioContext = function () {
    return output;
  };

  window.sounds = [];
  const { connect } = AudioNode.prototype;
  AudioNode.prototype.connect = function (target) {
    if (target === output.destination) {
      connect.call(this, microphone, 0, sounds.length);
      sounds.push({ samples: [] });
    }
    return connect.call(this, target);
  };

  const { start } = AudioBufferSourceNode.prototype;
  AudioBufferSourceNode.prototype.start = function (when = output.currentTime, ...rest) {
    start.call(this, when, ...rest);
    sounds.at(-1).due = Math.round(when * rate);
    sounds.at(-1).sent = Math.round(output.currentTime * rate);
  };

  // How many samples the browser didn't render, between two times.
  const skips = [];
  window.skipped = (from, to) =>
    skips.reduce((sum, [a, b]) => sum + Math.max(Math.min(b, to) - Math.max(a, from), 0), 0);

  microphone.port.onmessage = ({ data: { skip, input, frame, samples } }) => {
    if (skip) return skips.push(skip.map((it) => it / 2));
    const sound = sounds[input];
    for (let i = 0; i < samples.length; i += 2) {
      // Resampling can round silence to something less than this.
      if (Math.abs(samples[i]) < 1e-12) continue;

      // A burst's first sample is silent, so it started just before it was heard.
      const time = (frame + i) / 2;
      sound.start ??= time - 1;
      sound.end = time + 1;
      const position = time - sound.start - skipped(sound.start, time);
      while (sound.samples.length < position) sound.samples.push(0);
      sound.samples.push(samples[i]);
    }
  };
}

// This runs in the page. It notes when each sound's syllable is first drawn, by the output's clock.
// It also counts the looks that find one overdue. A busy machine delays those as it does the page.
function watchCaption(rate) {
  let cleared = 0;
  const startOver = document.querySelector(".souvenirs > :last-child");
  startOver.addEventListener("click", () => (cleared = sounds.length));
  const now = () => Math.round(output.currentTime * rate);
  const syllables = () => [...document.querySelectorAll(".syllable")];

  const seen = new WeakSet();
  new MutationObserver(() => {
    for (const [i, syllable] of syllables().entries()) {
      if (!seen.has(syllable)) sounds[cleared + i].captioned = now();
      seen.add(syllable);
    }
  }).observe(document.querySelector(".words"), { childList: true, subtree: true });

  (function look() {
    for (const sound of sounds.slice(cleared + syllables().length)) {
      if (sound.due < now()) sound.overdue = (sound.overdue ?? 0) + 1;
    }
    setTimeout(look, 10);
  })();
}

// This runs in the page. On the sound before each breath, it notes when the singer is first seen to
// breathe in, by the output's clock.
function watchBreaths(rate) {
  new MutationObserver(() => {
    if (document.querySelector(".draft")) sounds.at(-1).breath ??= output.currentTime * rate;
  }).observe(document.querySelector(".stage"), { childList: true, subtree: true });
}

// This runs in the page. The output says that it's running, but its clock waits for `resume`.
function stall() {
  Object.defineProperty(output, "state", { value: "running" });
  return output.suspend();
}

// This runs in the page. For each of `times`, it plays a "HA", starts over once that has sounded
// for so long, and goes straight on to the next. It returns the numbers of those sounds.
async function cutShort(times, rate) {
  const startOver = document.querySelector(".souvenirs > :last-child");
  const now = () => Math.round(output.currentTime * rate);
  const numbers = [];
  while (numbers.length < times.length) {
    const number = sounds.length;
    if (number === 64) throw new Error("the microphone has run out of inputs");
    document.querySelector(".key.ha").click();
    while (startOver.disabled || !(now() >= sounds[number]?.due + times[numbers.length])) {
      await new Promise((resolve) => setTimeout(resolve));
    }
    startOver.click();
    sounds[number].cut = now();

    // On a busy machine the loud part may have passed, and then this tries again.
    if (now() < sounds[number].due + 0.18 * rate) numbers.push(number);
  }
  return numbers;
}

async function waitForSilence(tab) {
  await until("the singer stops", async () => (await tab.count(".fountain")) === 0);
  const stopped = await tab.run(() => output.currentTime);
  const isSilent = (stopped, rate) =>
    output.currentTime > 0.5 + Math.max(stopped, ...sounds.map((it) => (it.end ?? 0) / rate));
  await until("the sound stops", () => tab.run(isSilent, stopped, rate));
}

function readCaption() {
  return [...document.querySelectorAll(".syllable")].map((it) => ({
    word: it.textContent,
    kind: it.classList[1],
  }));
}

const captionOf = async (tab) => (await tab.run(readCaption)).map((it) => it.word).join(" ");

function readAlerts() {
  return [...document.querySelectorAll(".prompter[role=alert]")].map((it) => it.textContent);
}

const waitUntilSent = (tab, count) =>
  until(`burst ${count} is sent`, () => tab.run((it) => sounds.length >= it, count));

// The page makes this file from its caption, without the speaker's help.
async function saveLaugh(tab) {
  await tab.click("Save laugh");
  const file = await tab.takeDownload("laugh.wav");
  assert.equal(file.readUInt32LE(24), rate);
  const body = file.subarray(44);
  return Array.from({ length: body.length / 2 }, (_, i) => body.readInt16LE(2 * i) / 32767);
}

// Each sound has to match the saved file's next burst, sample for sample, for as long as its
// syllable's kind lasts. The caption has to be a single fit, since only the latest is saved.
async function expectCaptioned(tab, sounds, caption) {
  const renderedBetween = (from, to) => tab.run((a, b) => b - a - skipped(a, b), from, to);
  const saved = await saveLaugh(tab);
  assert.equal(sounds.length, caption.length, "there's one sound for each syllable");
  let at = 0;
  for (const [number, { word, kind }] of caption.entries()) {
    const { samples, start, due } = sounds[number];
    const name = `syllable ${number + 1}, "${word}",`;
    assert.ok(samples.length > 0, `${name} wasn't heard`);
    assert.ok(samples.length <= lengths[kind], `${name} lasted ${samples.length / ms} ms`);

    // If the audio thread moves on just as a sound is sent, the sound loses that much of its end.
    const late = await renderedBetween(due, start);
    assert.ok(0 <= late && late < 50 * ms, `${name} started ${late / ms} ms late`);
    const length = await renderedBetween(start, due + lengths[kind]);
    const heard = Array.from({ length }, (_, i) => samples[i] ?? 0);

    // The file's pauses are whole ticks, of 10 ms.
    const isHere = () => heard.every((it, i) => Math.abs(it - saved[at + i]) < 2 / 32767);
    while (!isHere()) {
      const isPause = at < saved.length && saved.slice(at, at + 10 * ms).every((it) => it === 0);
      assert.ok(isPause, `${name} isn't the sound that was heard`);
      at += 10 * ms;
    }
    at += lengths[kind];
  }
  assert.equal(at, saved.length, "the saved file ends with the last sound");
}

// No two sounds overlap, and none waits for anything but the one before it and a breath's silence.
function expectOneVoice(sounds, caption) {
  let last = { end: 0, free: 0 };
  for (const [number, { start, end, due, sent, breath }] of sounds.entries()) {
    const name = `sound ${number + 1}`;
    assert.ok(start >= last.end, `${name} overlaps the last by ${(last.end - start) / ms} ms`);
    assert.ok(due <= Math.max(sent, last.free), `${name} was put off for no reason`);
    last = { end, free: due + lengths[caption[number].kind] + (breath ? 360 * ms : 0) };
  }
}

// A sound clicks if it's still loud as it stops.
function expectNoClick({ samples }) {
  const level = Math.max(...samples.slice(-2 * ms).map(Math.abs));
  assert.ok(level < 0.01, `a sound stopped after ${samples.length / ms} ms, at a level of ${level}`);
}

// No syllable was drawn before its sound had begun, or was still missing at five looks after that.
async function expectCaptionKeptTime(tab) {
  const timesOf = () =>
    sounds.map(({ samples, ...it }) => ({ ...it, unrendered: skipped(it.due, it.start ?? it.due) }));
  for (const [number, sound] of (await tab.run(timesOf)).entries()) {
    const { due, start, unrendered, captioned, overdue = 0 } = sound;
    assert.ok(overdue < 5, `sound ${number + 1} had no syllable for ${10 * overdue} ms or more`);
    if (captioned === undefined) continue;
    const hadBegun = captioned > due && captioned >= start - unrendered;
    assert.ok(hadBegun, `sound ${number + 1} was captioned at ${captioned}, and began at ${start}`);
  }
}

// No breath was seen until the sound before it had ended, or heard as under 0.35 seconds of silence.
async function expectSilentBreaths(tab) {
  const sounds = await tab.run(() => sounds.map(({ samples, ...it }) => it));
  for (const [number, { breath, end }] of sounds.entries()) {
    if (breath === undefined) continue;
    const name = `the breath after sound ${number + 1}`;
    assert.ok(breath >= end - 1, `${name} began ${(end - breath) / ms} ms early`);
    const silence = (sounds[number + 1]?.start ?? Infinity) - end;
    assert.ok(silence >= 350 * ms, `${name} had ${silence / ms} ms of silence`);
  }
}

// Waits for the laugh to end, and checks all of it.
async function hearOut(tab) {
  await waitForSilence(tab);
  const sounds = await tab.run(() => window.sounds);
  const caption = await tab.run(readCaption);
  await expectCaptioned(tab, sounds, caption);
  expectOneVoice(sounds, caption);
  const peaks = sounds.map((it) => Math.max(...it.samples));
  assert.ok(peaks.every((peak) => peak > 0.1 && peak < 1), `the peaks were ${peaks}`);
  return caption;
}

const tests = {
  async "every kind of burst is heard as it's captioned"(tab) {
    for (let step = 0; step < 10; step++) await tab.press("ArrowRight");
    for (const key of "asdfg") await tab.keyDown(key);
    await tab.waitFor(".syllable");
    await tab.click("The Baron");
    await tab.waitFor(".syllable.blast");
    await tab.click("Little Pip");
    await tab.press("ArrowUp");
    await tab.waitFor(".syllable.gasp");
    for (const key of "asdfg") await tab.keyUp(key);

    const kinds = (await hearOut(tab)).map((it) => it.kind);
    assert.deepEqual(new Set(kinds), new Set(Object.keys(lengths)));
  },

  async "there's one voice on a page whose frames come late"(tab) {
    await tab.run(() => {
      window.hog = setInterval(() => {
        for (const end = performance.now() + 90; performance.now() < end; );
      }, 170);
    });
    await tab.keyDown("a");
    await tab.waitFor(".syllable.gasp");
    for (let breath = 0; breath < 3; breath++) {
      await tab.press("b");
      await waitUntilSent(tab, (await tab.run(() => sounds.length)) + 2);
    }
    await tab.keyUp("a");
    await tab.run(() => clearInterval(hog));
    await hearOut(tab);
  },

  async "a sound that's interrupted finishes before the next"(tab) {
    await tab.press("a");
    await tab.waitFor(".syllable");
    await tab.run(() => output.suspend());
    await until("the singer stops", async () => (await tab.count(".fountain")) === 0);
    await tab.press("s");
    await until("the singer goes on", async () => (await tab.count(".syllable")) === 2);
    assert.deepEqual((await hearOut(tab)).map((it) => it.word), ["HA", "HEE"]);
  },

  async "nothing is captioned while the browser refuses to start its sound"(tab) {
    await tab.run(() => (output.resume = () => new Promise(() => {})));
    await tab.press("a");
    await tab.waitFor(".prompter[role=alert]");
    assert.equal(await tab.count(".syllable"), 0);
  },

  async "the caption waits for an output that has stalled"(tab) {
    await tab.run(stall);
    await tab.keyDown("d");
    await waitUntilSent(tab, 2);
    await sleep(1000);
    assert.equal(await tab.run(() => sounds.length), 2);
    assert.equal(await tab.count(".syllable"), 0);
    await tab.run(() => output.resume());
    await until("the singer goes on", async () => (await tab.count(".syllable")) > 3);
    await tab.keyUp("d");
    await hearOut(tab);
  },

  async "keys that are pressed during a stall are captioned when they're heard"(tab) {
    await tab.press("a");
    await tab.waitFor(".syllable");
    await waitForSilence(tab);
    await tab.run(stall);
    await tab.press("s");
    await tab.press("d");
    await waitUntilSent(tab, 3);
    assert.equal(await captionOf(tab), "HA");
    await tab.waitFor(".prompter[role=alert]");
    assert.deepEqual(await tab.run(readAlerts), ["The sound is stuck."]);
    assert.equal(await captionOf(tab), "HA");

    await tab.run(() => output.resume());
    await waitForSilence(tab);
    assert.equal(await captionOf(tab), "HA HEE HO");
    assert.deepEqual(await tab.run(readAlerts), []);
    assert.deepEqual(await tab.run(() => sounds.map((it) => it.samples.length > 0)), [true, true, true]);
  },

  async "a sound hasn't begun if the clock is past its start by only a rounding error"(tab) {
    await tab.run(stall);
    await tab.press("a");
    await waitUntilSent(tab, 1);
    await tab.run(() => {
      Object.defineProperty(output, "currentTime", { value: output.currentTime + 1e-12 });
    });
    await sleep(200);
    assert.equal(await tab.count(".syllable"), 0);

    // Start over has to agree, or the next burst would be counted behind this one.
    await tab.click("Start over");
    await tab.press("d");
    await tab.waitFor(".prompter[role=alert]");
    const [first, second] = await tab.run(() => sounds);
    assert.equal(second.due, first.due);
  },

  async "starting over stops the sounds that are waiting"(tab) {
    await tab.run(stall);

    // With the output stalled, one sound is due and one is behind it, however slow the machine.
    await tab.press("a");
    await tab.press("s");
    await waitUntilSent(tab, 2);
    await tab.click("Start over");
    await tab.press("d");
    await tab.run(() => output.resume());
    await waitForSilence(tab);

    const [due, behind, ...later] = await tab.run(() => sounds);
    assert.equal(due.samples.length + behind.samples.length, 0, "a cleared burst was heard");
    const caption = await tab.run(readCaption);
    assert.deepEqual(caption, [{ word: "HO", kind: "belly" }]);
    await expectCaptioned(tab, later, caption);
    expectOneVoice(later, caption);
  },

  async "starting over in the middle of a sound ends it soon, with no click or overlap"(tab) {
    await tab.press("a");
    await tab.waitFor(".syllable");
    await waitForSilence(tab);
    const times = [20, 40, 60, 80, 100, 120, 140].map((it) => it * ms);
    const numbers = await tab.run(cutShort, times, rate);
    await waitForSilence(tab);

    const sounds = await tab.run(() => window.sounds);
    for (const number of numbers) {
      const { end, cut } = sounds[number];
      expectNoClick(sounds[number]);
      assert.ok(end <= cut + 40 * ms, `a sound outlived its syllable by ${(end - cut) / ms} ms`);
      assert.ok(end <= (sounds[number + 1]?.start ?? end), "a sound ran into the next");
    }
  },

  async "a breath makes no sound, and is saved as silence"(tab) {
    await tab.press("a");
    await tab.waitFor(".syllable");
    await waitForSilence(tab);
    await tab.click("Start over");

    // These come in one turn of the page, so all are during the first burst on any machine.
    await tab.run(() => {
      for (const key of ["ha", "hee", "breathe"]) document.querySelector(`.key.${key}`).click();
    });
    await waitUntilSent(tab, 3);
    await waitForSilence(tab);
    const sounds = (await tab.run(() => window.sounds)).slice(1);
    const caption = await tab.run(readCaption);
    assert.equal(await captionOf(tab), "HA HEE");
    await expectCaptioned(tab, sounds, caption);
    expectOneVoice(sounds, caption);

    // The pause is longer if the breath had to wait for a slow output to begin the first burst.
    assert.ok((await saveLaugh(tab)).length >= 2 * lengths.belly + 400 * ms);
  },

  async "a breath is silent, whether the output stalls before it or during it"(tab) {
    const pause = async () => {
      await tab.run(stall);
      await sleep(500);
      await tab.run(() => output.resume());
    };

    await tab.keyDown("a");
    await waitUntilSent(tab, 2);
    await Promise.all([pause(), tab.press("b")]);
    await waitUntilSent(tab, 6);
    await tab.press("b");
    await until("the singer breathes again", () =>
      tab.run(() => sounds.filter((it) => it.breath).length === 2),
    );
    await pause();
    await waitUntilSent(tab, (await tab.run(() => sounds.length)) + 1);
    await tab.keyUp("a");
    await hearOut(tab);
  },

  // The page tests can't come back to a page as it was left.
  async "a key that's let go on another page isn't down on coming back"(tab) {
    await tab.keyDown("a");
    await waitUntilSent(tab, 4);
    await tab.leave(() => tab.keyUp("a"));
    assert.equal(await tab.count(".key.down"), 0, "a key is still down");
    const sent = await tab.run(() => sounds.length);
    await until("the air is back", () =>
      tab.run(() => document.querySelector(".sign.air").textContent === "Air: 100"),
    );
    await tab.press("s");
    await waitForSilence(tab);
    assert.deepEqual((await tab.run(readCaption)).slice(sent), [{ word: "HEE", kind: "belly" }]);
  },

  async "however the player leaves, every key, mouse button and finger is let go"(tab) {
    const lift = () => Promise.all([tab.keyUp("a"), tab.mouseUp(), tab.fingerUp()]);
    const fire = (name, selector) =>
      tab.run(
        (name, selector) =>
          document.querySelector(selector).dispatchEvent(new Event(name, { bubbles: true })),
        name,
        selector,
      );

    // Browsers differ in which of these they send, so each has to be enough. The browser's own menu
    // takes the keys as another window does.
    const signs = ["blur", "visibilitychange", "pagehide", "contextmenu"];
    for (const way of ["history", ...signs]) {
      await tab.keyDown("a");
      await tab.mouseDown(".key.hee");
      await tab.fingerDown(".key.ho");

      // A finger that's held down asks for a menu too, but these don't open one.
      for (const control of [".key.ho", ".key.breathe", ".stage"]) await fire("contextmenu", control);
      await until("all three are down", async () => (await tab.count(".key.down")) === 3);
      await (way === "history" ? tab.leave(lift) : fire(way, "h1"));
      await until(`${way} lets go of them`, async () => (await tab.count(".key.down")) === 0);
      await waitForSilence(tab);
      await lift();
      await tab.click("Start over");
    }
  },

  async "a take is heard as it was rehearsed, though the output stalls"(tab) {
    await tab.click("The Baron");
    await tab.press("a");
    await tab.waitFor(".syllable");
    await until("the singer stops", async () => (await tab.count(".fountain")) === 0);
    for (const key of "sdf") await tab.press(key);
    await waitUntilSent(tab, 4);
    const caption = await hearOut(tab);
    const rehearsal = await saveLaugh(tab);
    await tab.click("Keep laugh");
    await tab.click("Start over");
    await tab.click("Little Pip");

    await tab.run(stall);
    await tab.press("1");
    await tab.waitFor(".prompter[role=alert]");
    await tab.run(() => output.resume());
    await waitUntilSent(tab, 8);
    await waitForSilence(tab);
    const sounds = (await tab.run(() => window.sounds)).slice(4);
    assert.deepEqual(await tab.run(readCaption), caption);
    assert.deepEqual(await saveLaugh(tab), rehearsal);
    await expectCaptioned(tab, sounds, caption);
    expectOneVoice(sounds, caption);
  },
};

// Whatever a test does, the output is recorded, and the caption and breaths have to keep time with it.
const watched = (test) => async (tab) => {
  await tab.run(listen, rate);
  await tab.run(watchCaption, rate);
  await tab.run(watchBreaths, rate);
  await test(tab);
  await expectCaptionKeptTime(tab);
  await expectSilentBreaths(tab);
};

await runInChromium(
  Object.fromEntries(Object.entries(tests).map(([title, test]) => [title, watched(test)])),
);
