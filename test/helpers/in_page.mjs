// These functions run in the page, by `tab.run`. Each is sent there as text, so it can use only its
// arguments and the page's globals, to which `listen` adds `output`, `sounds` and `skipped`.

// Gives the page an output at twice the file's rate, as most devices have, and records each thing
// that's connected to it on a separate input of the microphone.
export async function listen(rate) {
  window.output = new AudioContext({ sampleRate: 2 * rate });
  await output.audioWorklet.addModule("/microphone.js");
  const microphone = new AudioWorkletNode(output, "microphone", { numberOfInputs: 64 });
  microphone.connect(output.destination);
  await output.suspend();
  window.AudioContext = function () {
    return output;
  };

  window.sounds = [];
  const { connect } = AudioNode.prototype;
  AudioNode.prototype.connect = function (target) {
    if (target === output.destination) {
      connect.call(this, microphone, 0, sounds.length);
      sounds.push({ samples: [] });
    }
    return connect.call(this, target);
  };

  const { start } = AudioBufferSourceNode.prototype;
  AudioBufferSourceNode.prototype.start = function (when = output.currentTime, ...rest) {
    start.call(this, when, ...rest);
    sounds.at(-1).due = Math.round(when * rate);
    sounds.at(-1).sent = Math.round(output.currentTime * rate);
  };

  // How many samples the browser didn't render, between two times.
  const skips = [];
  window.skipped = (from, to) =>
    skips.reduce((sum, [a, b]) => sum + Math.max(Math.min(b, to) - Math.max(a, from), 0), 0);

  microphone.port.onmessage = ({ data: { skip, input, frame, samples } }) => {
    if (skip) return skips.push(skip.map((it) => it / 2));
    const sound = sounds[input];
    for (let i = 0; i < samples.length; i += 2) {
      // Resampling can round silence to something less than this.
      if (Math.abs(samples[i]) < 1e-12) continue;

      // A burst's first sample is silent, so it started just before it was heard.
      const time = (frame + i) / 2;
      sound.start ??= time - 1;
      sound.end = time + 1;
      const position = time - sound.start - skipped(sound.start, time);
      while (sound.samples.length < position) sound.samples.push(0);
      sound.samples.push(samples[i]);
    }
  };
}

// Notes when each sound's syllable is first drawn, by the output's clock. It also counts the looks
// that find one overdue. A busy machine delays those as it does the page.
export function watchCaption(rate) {
  let cleared = 0;
  const startOver = document.querySelector(".souvenirs > :last-child");
  startOver.addEventListener("click", () => (cleared = sounds.length));
  const now = () => Math.round(output.currentTime * rate);
  const syllables = () => [...document.querySelectorAll(".syllable")];

  const seen = new WeakSet();
  new MutationObserver(() => {
    for (const [i, syllable] of syllables().entries()) {
      if (!seen.has(syllable)) sounds[cleared + i].captioned = now();
      seen.add(syllable);
    }
  }).observe(document.querySelector(".words"), { childList: true, subtree: true });

  (function look() {
    for (const sound of sounds.slice(cleared + syllables().length)) {
      if (sound.due < now()) sound.overdue = (sound.overdue ?? 0) + 1;
    }
    setTimeout(look, 10);
  })();
}

// On the sound before each breath, this notes when the singer is first seen to breathe in, by the
// output's clock.
export function watchBreaths(rate) {
  new MutationObserver(() => {
    if (document.querySelector(".draft")) sounds.at(-1).breath ??= output.currentTime * rate;
  }).observe(document.querySelector(".stage"), { childList: true, subtree: true });
}

// Keeps each amount of air that the stage shows, in `airs`.
export function watchAir() {
  window.airs = [];
  const sign = document.querySelector(".sign.air");
  const note = () => airs.push(Number(sign.textContent.replace("Air: ", "")));
  new MutationObserver(note).observe(sign, { characterData: true, childList: true, subtree: true });
}

// The output says that it's running, but its clock waits for `resume`.
export function stall() {
  Object.defineProperty(output, "state", { value: "running" });
  return output.suspend();
}

// For each of `times`, this plays a "HA", starts over once that has sounded for so long, and goes
// straight on to the next. It returns the numbers of those sounds.
export async function cutShort(times, rate) {
  const startOver = document.querySelector(".souvenirs > :last-child");
  const now = () => Math.round(output.currentTime * rate);
  const numbers = [];
  while (numbers.length < times.length) {
    const number = sounds.length;
    if (number === 64) throw new Error("the microphone has run out of inputs");
    document.querySelector(".key.ha").click();
    while (startOver.disabled || !(now() >= sounds[number]?.due + times[numbers.length])) {
      await new Promise((resolve) => setTimeout(resolve));
    }
    startOver.click();
    sounds[number].cut = now();

    // On a busy machine the loud part may have passed, and then this tries again.
    if (now() < sounds[number].due + 0.18 * rate) numbers.push(number);
  }
  return numbers;
}

export function readCaption() {
  return [...document.querySelectorAll(".syllable")].map((it) => ({
    word: it.textContent,
    kind: it.classList[1],
  }));
}

export function readAlerts() {
  return [...document.querySelectorAll(".prompter[role=alert]")].map((it) => it.textContent);
}
