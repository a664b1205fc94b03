// What the throat does in the course of each kind of burst.
import ../rules/lungs { Kind }

// `pitch` multiplies the burst's own, and the rest are the levels of the voice's four sounds.
pub data Throat {
  pitch: F64 = 1.0,
  tone: F64 = 0.0,
  hiss: F64 = 0.0,
  whistle: F64 = 0.0,
  rattle: F64 = 0.0,
}

pub Throat is vector

// Each mark is a share of the burst's length, from 0 to 1, and what the throat is doing then.
fn marks(kind: Kind) -> List<(F64, Throat)> {
  match kind {
    :belly => [
      (0.0, Throat {}),
      (0.16, Throat { hiss: 0.22 }),
      (0.26, Throat { pitch: 1.16, tone: 1.15, hiss: 0.14 }),
      (0.6, Throat { pitch: 1.0, tone: 0.8, hiss: 0.12 }),
      (0.84, Throat { pitch: 0.82, tone: 0.08, hiss: 0.12 }),
      (1.0, Throat { pitch: 0.8 }),
    ]
    :chuckle => [
      (0.0, Throat {}),
      (0.2, Throat { hiss: 0.16 }),
      (0.32, Throat { pitch: 1.08, tone: 0.8, hiss: 0.1 }),
      (0.58, Throat { pitch: 0.98, tone: 0.55, hiss: 0.08 }),
      (0.8, Throat { pitch: 0.9, hiss: 0.06 }),
      (1.0, Throat {}),
    ]
    :giggle => [
      (0.0, Throat {}),
      (0.16, Throat { pitch: 1.4, hiss: 0.14 }),
      (0.3, Throat { pitch: 1.7, tone: 0.7, hiss: 0.1 }),
      (0.58, Throat { pitch: 1.6, tone: 0.45, hiss: 0.08 }),
      (0.8, Throat { pitch: 1.35, hiss: 0.05 }),
      (1.0, Throat {}),
    ]
    :snort => [
      (0.0, Throat { pitch: 0.6 }),
      (0.12, Throat { pitch: 0.7, rattle: 0.45, hiss: 0.1 }),
      (0.62, Throat { pitch: 1.3, rattle: 0.85, tone: 0.18 }),
      (0.74, Throat { pitch: 1.7, rattle: 0.3, tone: 0.35 }),
      (0.84, Throat { pitch: 1.6, hiss: 0.05 }),
      (1.0, Throat {}),
    ]
    // The lips flap as they give way, and then the whole voice falls out.
    :blast => [
      (0.0, Throat { pitch: 0.6 }),
      (0.03, Throat { pitch: 0.6, rattle: 0.7, hiss: 0.2 }),
      (0.2, Throat { pitch: 1.1, rattle: 0.9, hiss: 0.4 }),
      (0.27, Throat { pitch: 1.75, tone: 1.5, hiss: 0.2 }),
      (0.6, Throat { pitch: 1.6, tone: 1.3, hiss: 0.16 }),
      (0.88, Throat { pitch: 1.1, tone: 0.5, hiss: 0.2 }),
      (1.0, Throat { pitch: 0.9 }),
    ]
    // The voice catches for an instant, and after that there's only air.
    :wheeze => [
      (0.0, Throat { pitch: 2.2 }),
      (0.08, Throat { pitch: 2.3, tone: 0.16, hiss: 0.34, whistle: 0.05 }),
      (0.3, Throat { pitch: 2.4, tone: 0.03, hiss: 0.32, whistle: 0.16 }),
      (0.78, Throat { pitch: 2.1, hiss: 0.16, whistle: 0.1, rattle: 0.06 }),
      (1.0, Throat { pitch: 1.9 }),
    ]
    // A gasp runs backward: it swells and rises, and then it stops short.
    :gasp => [
      (0.0, Throat {}),
      (0.08, Throat { pitch: 1.1, hiss: 0.1 }),
      (0.4, Throat { pitch: 1.35, tone: 0.1, hiss: 0.4 }),
      (0.8, Throat { pitch: 2.0, tone: 0.7, hiss: 0.36, whistle: 0.06 }),
      (0.87, Throat { pitch: 2.3, tone: 0.5, hiss: 0.3 }),
      (0.91, Throat { pitch: 2.2 }),
      (1.0, Throat {}),
    ]
  }
}

// What the throat is doing at each of a burst's samples.
pub fn trace_throat(kind: Kind, size: Size) -> List<Throat> {
  path = marks(kind)
  List.filled_by(size, i => {
    share = F64(i) / F64(size)
    next = path.partition_point(mark => mark.0 <= share)
    (start, from) = path[next - 1]
    (end, to) = path[next]
    from + (to - from) * ((share - start) / (end - start))
  })
}
