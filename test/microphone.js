// This runs on the browser's audio thread, and reports each block of samples that isn't silent.
class Microphone extends AudioWorkletProcessor {
  frame = -128;

  process(inputs) {
    // Chromium can leave `currentFrame` a block behind while the page is connecting a sound.
    const frame = (this.frame = Math.max(this.frame + 128, currentFrame));
    for (const [input, [samples]] of inputs.entries()) {
      if (samples?.some((it) => it !== 0)) this.port.postMessage({ input, frame, samples });
    }
    return true;
  }
}

registerProcessor("microphone", Microphone);
