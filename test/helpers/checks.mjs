// What has to be true of the sounds that the microphone has recorded.
import assert from "node:assert/strict";
import { ms, rate, saveLaugh, waitForSilence } from "./audience.mjs";
import { runInChromium } from "./chromium.mjs";
import { listen, readCaption, watchBreaths, watchCaption } from "./in_page.mjs";

// These are written out, and not taken from the page, so that they check it.
export const lengths = {
  belly: 240 * ms,
  chuckle: 180 * ms,
  giggle: 130 * ms,
  snort: 270 * ms,
  blast: 620 * ms,
  wheeze: 340 * ms,
  gasp: 660 * ms,
};

// Each sound has to match the saved file's next burst, sample for sample, for as long as its
// syllable's kind lasts. The caption has to be a single fit, since only the latest is saved.
export async function expectCaptioned(tab, sounds, caption) {
  const renderedBetween = (from, to) => tab.run((a, b) => b - a - skipped(a, b), from, to);
  const saved = await saveLaugh(tab);
  assert.equal(sounds.length, caption.length, "there's one sound for each syllable");
  let at = 0;
  for (const [number, { word, kind }] of caption.entries()) {
    const { samples, start, due } = sounds[number];
    const name = `syllable ${number + 1}, "${word}",`;
    assert.ok(samples.length > 0, `${name} wasn't heard`);
    assert.ok(samples.length <= lengths[kind], `${name} lasted ${samples.length / ms} ms`);

    // If the audio thread moves on just as a sound is sent, the sound loses that much of its end.
    const late = await renderedBetween(due, start);
    assert.ok(0 <= late && late < 50 * ms, `${name} started ${late / ms} ms late`);
    const length = await renderedBetween(start, due + lengths[kind]);
    const heard = Array.from({ length }, (_, i) => samples[i] ?? 0);

    // The file's pauses are whole ticks, of 10 ms.
    const isHere = () => heard.every((it, i) => Math.abs(it - saved[at + i]) < 2 / 32767);
    while (!isHere()) {
      const isPause = at < saved.length && saved.slice(at, at + 10 * ms).every((it) => it === 0);
      assert.ok(isPause, `${name} isn't the sound that was heard`);
      at += 10 * ms;
    }
    at += lengths[kind];
  }
  assert.equal(at, saved.length, "the saved file ends with the last sound");
}

// No two sounds overlap, and none waits for anything but the one before it and a breath's silence.
export function expectOneVoice(sounds, caption) {
  let last = { end: 0, free: 0 };
  for (const [number, { start, end, due, sent, breath }] of sounds.entries()) {
    const name = `sound ${number + 1}`;
    assert.ok(start >= last.end, `${name} overlaps the last by ${(last.end - start) / ms} ms`);
    assert.ok(due <= Math.max(sent, last.free), `${name} was put off for no reason`);
    last = { end, free: due + lengths[caption[number].kind] + (breath ? 360 * ms : 0) };
  }
}

// A sound clicks if it's still loud as it stops.
export function expectNoClick({ samples }) {
  const level = Math.max(...samples.slice(-2 * ms).map(Math.abs));
  assert.ok(level < 0.01, `a sound stopped after ${samples.length / ms} ms, at a level of ${level}`);
}

// No syllable was drawn before its sound had begun, or was still missing at five looks after that.
async function expectCaptionKeptTime(tab) {
  const timesOf = () =>
    sounds.map(({ samples, ...it }) => ({ ...it, unrendered: skipped(it.due, it.start ?? it.due) }));
  for (const [number, sound] of (await tab.run(timesOf)).entries()) {
    const { due, start, unrendered, captioned, overdue = 0 } = sound;
    assert.ok(overdue < 5, `sound ${number + 1} had no syllable for ${10 * overdue} ms or more`);
    if (captioned === undefined) continue;
    const hadBegun = captioned > due && captioned >= start - unrendered;
    assert.ok(hadBegun, `sound ${number + 1} was captioned at ${captioned}, and began at ${start}`);
  }
}

// No breath was seen until the sound before it had ended, or heard as under 0.35 seconds of silence.
async function expectSilentBreaths(tab) {
  const sounds = await tab.run(() => sounds.map(({ samples, ...it }) => it));
  for (const [number, { breath, end }] of sounds.entries()) {
    if (breath === undefined) continue;
    const name = `the breath after sound ${number + 1}`;
    assert.ok(breath >= end - 1, `${name} began ${(end - breath) / ms} ms early`);
    const silence = (sounds[number + 1]?.start ?? Infinity) - end;
    assert.ok(silence >= 350 * ms, `${name} had ${silence / ms} ms of silence`);
  }
}

// Waits for the laugh to end, and checks all of it.
export async function hearOut(tab) {
  await waitForSilence(tab);
  const sounds = await tab.run(() => window.sounds);
  const caption = await tab.run(readCaption);
  await expectCaptioned(tab, sounds, caption);
  expectOneVoice(sounds, caption);
  const peaks = sounds.map((it) => Math.max(...it.samples));
  assert.ok(peaks.every((peak) => peak > 0.1 && peak < 1), `the peaks were ${peaks}`);
  return caption;
}

// Whatever a test does, the output is recorded, and the caption and breaths have to keep time with it.
const watched = (test) => async (tab) => {
  await tab.run(listen, rate);
  await tab.run(watchCaption, rate);
  await tab.run(watchBreaths, rate);
  await test(tab);
  await expectCaptionKeptTime(tab);
  await expectSilentBreaths(tab);
};

export const runWithMicrophone = (tests) =>
  runInChromium(
    Object.fromEntries(Object.entries(tests).map(([title, test]) => [title, watched(test)])),
  );
