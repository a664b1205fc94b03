// This runs on the browser's audio thread, and reports each block of samples that isn't silent.
class Microphone extends AudioWorkletProcessor {
  nextFrame = 0;

  process(inputs) {
    // Chromium can leave `currentFrame` a block behind while the page is connecting a sound.
    const frame = Math.max(this.nextFrame, currentFrame);

    // As it suspends or resumes an output, it can run the clock for a while and render nothing.
    if (frame > this.nextFrame) this.port.postMessage({ skip: [this.nextFrame, frame] });
    this.nextFrame = frame + 128;

    for (const [input, [samples]] of inputs.entries()) {
      if (samples?.some((it) => it !== 0)) this.port.postMessage({ input, frame, samples });
    }
    return true;
  }
}

registerProcessor("microphone", Microphone);
