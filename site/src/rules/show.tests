import ./speakers { FakeSpeaker, played }

with Speaker = FakeSpeaker {}

fn pass(edit show: Show, ticks: Int) {
  for _ in 0..ticks { show.tick() }
}

test "a burst is refused until the one before it has ended" {
  var show = Show()
  expect show.laugh(:ha, Strings {})
  pass(edit show, 23)
  expect show.burst_on_stage()?.syllable == :ha
  expect not show.laugh(:hee, Strings {})
  pass(edit show, 1)
  expect show.burst_on_stage() is none
  expect show.laugh(:ho, Strings {})
  expect show.sent.map(it => it.syllable) == [:ha, :ho]
  expect played().size == 2
}

test "with the sound off, nothing is spent or captioned"
    with Speaker = FakeSpeaker { is_working: false } {
  var show = Show()
  expect not show.laugh(:ha, Strings {})
  expect show == Show() and played().is_empty()
}

test "the tears stay until the fit is over, and then they drain" {
  var show = Show()
  expect show.laugh(:ha, Strings {})
  pass(edit show, 24 + 249)
  expect show.tears == 10 and show.is_in_fit()
  pass(edit show, 2)
  expect show.tears == 8 and not show.is_at_rest()
  pass(edit show, 4)
  expect show.tears == 0 and show.is_at_rest()
}

test "a long fit fills the room, and no more" {
  var show = Show()
  for _ in 0..6000 {
    _ = show.laugh(:ha, Strings {})
    show.tick()
  }

  expect show.tears == 1500
}

test "the voice is underwater just when the tears are 130 cm deep" {
  var show = Show()
  while show.tears < 1500 {
    depth = copy show.tears
    if show.laugh(:ha, Strings {}) {
      expect show.burst_on_stage()?.is_underwater == (depth >= 1300)
    }

    show.tick()
  }
}

test "each burst is timed from the start of its fit" {
  var show = Show()
  for gap in [30, 100, 400, 25, 0] {
    expect show.laugh(:ha, Strings {})
    pass(edit show, gap)
  }

  expect show.sent.map(it => Int(it.starts_at)) == [0, 30, 130, 0, 25]
}

test "the caption is what the speaker played" (steps: List<(Syllable, Strings, u8)>) {
  var show = Show()
  for (syllable, strings, gap) in steps {
    _ = show.laugh(syllable, strings)
    pass(edit show, gap)
    show.listen(0)
  }

  expect show.caption() == played()
}

test "a burst joins the caption when it's heard, and not when it's sent" {
  var show = Show()
  for syllable in [Syllable.ha, Syllable.hee, Syllable.ho] {
    expect show.laugh(syllable, Strings {})
    pass(edit show, 24)
  }

  expect show.transcript() == ""
  for (unheard, words) in [(3, ""), (2, "HA"), (2, "HA"), (0, "HA HEE HO")] {
    show.listen(unheard)
    expect show.transcript() == words and show.has_unheard() == (unheard > 0)
  }
}

type ShortPause = Int where 0 <= it < 40

test "however it's held, a laugh with only short pauses gasps within 50 bursts" (
  steps: List<(Strings, ShortPause)>,
  last: (Strings, ShortPause),
) {
  var show = Show()
  for i in 0..50 {
    (strings, pause) = steps.get(i) else last
    expect show.laugh(:ha, strings)
    pass(edit show, show.lungs.busy_ticks + pause)
  }

  expect show.sent.any(it => it.kind == :gasp)
}

test "a singer who stops for a second after each burst never runs out of air" (strings: Strings) {
  var show = Show()
  for _ in 0..50 {
    expect show.lungs.air == 100 and show.laugh(:ha, strings)
    pass(edit show, show.lungs.busy_ticks + 100)
  }
}

test "a breath needs a free voice, room in the lungs and every burst heard" {
  var show = Show()
  expect not show.breathe()
  expect show.laugh(:ha, Strings {})
  var stuck = copy show
  show.listen(0)
  pass(edit show, 23)
  expect not show.breathe()
  pass(edit show, 1)
  expect show.breathe()
  pass(edit stuck, 24)
  expect not stuck.breathe()
}

test "neither a burst nor another breath starts during a breath, even once the lungs are full" {
  var show = Show()
  expect show.laugh(:ha, Strings {})
  show.listen(0)
  pass(edit show, 24)
  expect show.breathe()
  for _ in 0..40 {
    expect not show.laugh(:hee, Strings {}) and not show.breathe() and show.burst_on_stage() is none
    show.tick()
  }

  expect show.laugh(:ho, Strings {}) and show.sent[1].starts_at == 64 and show.sent[1].air == 100
}

test "the pressure, the tears and the end of the fit go on through a breath as in any silence" (
  laugh: [Strings; 14],
  silence: u8,
) {
  var show = Show()
  for strings in laugh {
    expect show.laugh(:ha, strings)
    pass(edit show, show.lungs.busy_ticks)
  }

  show.listen(0)
  pass(edit show, silence)
  var silent = copy show
  expect show.breathe() == (silent.lungs.air < 100)
  expect show.breaths.map(it => Int(it)) == if silent.lungs.air < 100 { [Int(silence)] } else { [] }
  for _ in 0..300 {
    show.tick()
    silent.tick()
    expect Show { ..show, lungs: silent.lungs, breaths: [] } == silent
    expect show.lungs.pressure == silent.lungs.pressure
  }
}
