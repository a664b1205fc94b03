// Makes a sound file of a fit, by playing its part of the caption again.
import ../rules/lungs { ticks_a_second }
import ../rules/burst { Burst, latest_fit }
import ./signal { sample_rate }
import ./synth { render, samples_a_tick }

// A key can be held for an hour, and nobody wants that file.
const longest_ticks = 60 * ticks_a_second

// Returns the latest fit as a WAV file, or its last minute if it's longer.
pub fn record_latest_fit(caption: [Burst]) -> List<u8> {
  wav_file(perform(last_minute(latest_fit(caption))))
}

fn last_minute(fit: [Burst]) -> List<Burst> {
  end = fit.last()?.starts_at else return []
  fit.filter(it => end - it.starts_at <= longest_ticks)
}

// The pauses between the bursts are kept.
fn perform(fit: [Burst]) -> List<F64> {
  var samples = List<F64>()
  for next in fit {
    start = (next.starts_at - fit[0].starts_at) * samples_a_tick
    samples.grow_by(start - samples.size, 0.0)
    samples.append(render(next))
  }

  samples
}

fn wav_file(samples: [F64]) -> List<u8> {
  var format = List<u8>()
  format.put_le16(1)  // The samples aren't compressed.
  format.put_le16(1)  // There's one channel.
  format.put_le32(sample_rate)
  format.put_le32(2 * sample_rate)  // This is the bytes in a second.
  format.put_le16(2)                // Each sample has 2 bytes,
  format.put_le16(16)               // which is 16 bits.

  var sound = List<u8>()
  sound.put_le16s(samples, sample => u16.wrap((sample * 32767.0).to_int_clamped(-32767, 32767)))
  chunk("RIFF", concat(["WAVE", chunk("fmt ", format), chunk("data", sound)]))
}

fn chunk(name: Str, body: [u8]) -> List<u8> {
  var bytes: List<u8> = name.bytes
  bytes.put_le32(u32(body.size))
  bytes.extend(body)
  bytes
}
