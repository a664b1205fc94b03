// What the scripts wait for, and read back from the page.
import assert from "node:assert/strict";
import { until } from "./chromium.mjs";
import { readCaption } from "./in_page.mjs";

// Times are counted in the saved file's samples.
export const rate = 24_000;
export const ms = rate / 1000;

export async function waitForSilence(tab) {
  await until("the singer stops", async () => (await tab.count(".fountain")) === 0);
  const stopped = await tab.run(() => output.currentTime);
  const isSilent = (stopped, rate) =>
    output.currentTime > 0.5 + Math.max(stopped, ...sounds.map((it) => (it.end ?? 0) / rate));
  await until("the sound stops", () => tab.run(isSilent, stopped, rate));
}

export const captionOf = async (tab) =>
  (await tab.run(readCaption)).map((it) => it.word).join(" ");

export const waitUntilSent = (tab, count) =>
  until(`burst ${count} is sent`, () => tab.run((it) => sounds.length >= it, count));

// The page makes this file from its caption, without the speaker's help.
export async function saveLaugh(tab) {
  await tab.click("Save laugh");
  const file = await tab.takeDownload("laugh.wav");
  assert.equal(file.readUInt32LE(24), rate);
  const body = file.subarray(44);
  return Array.from({ length: body.length / 2 }, (_, i) => body.readInt16LE(2 * i) / 32767);
}
