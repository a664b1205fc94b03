# The Laughing Machine

A cartoon singer with a working voice and not much breath. Play giggles, snorts and belly laughs
until they turn into helpless gasping and the room fills with tears. The page synthesizes every
sound, and has no recordings.

It's written in Stet, whose pages are experimental. It has only been tried in Chromium.

    stet run --watch                  # serves the page, and needs Node 22.15 or later
    stet prove --thorough
    stet test --thorough --scripts    # needs Chromium

## How to play

- **A, S, D, F and G** fire *ha, hee, ho, heh* and *hoo*, as do the keys on the screen. A held key
  repeats, and several take turns. Pressing the stage repeats the last syllable.
- **Point at the stage.** Up is a higher pitch, and right holds the laugh in. A mouse lets go when it
  leaves the stage. A finger, the arrow keys and the sliders leave things where they put them.
- **Hold it in** for giggles, then snorts, and then a blast. **Stop** for a moment to breathe.
- **Tell a joke,** one of the page's or your own. The longer the joke, the longer the laugh.
- **Save laugh** downloads the latest fit, or its last minute, as a WAV file. **Copy caption** copies
  every fit. **Start over** clears the caption and the tears, and restores the breath.

## The rules

Air and pressure are whole numbers from 0 to 100, and together they choose each burst.

| Air | Pressure | Burst |
|-|-|-|
| 0 to 6 | any | gasp |
| 7 to 29 | any | wheeze |
| 30 or more | 85 or more | blast |
| 30 or more | 55 to 84 | snort |
| 30 or more | 10 to 54 | giggle |
| 30 to 64 | under 10 | chuckle |
| 65 or more | under 10 | belly laugh |

These are **proved**, by the claims in site/src/rules and site/src/app.stet:

- Air never goes below empty or above full.
- Every burst spends air. Only a gasp spends the last of it, and it draws more in before it ends, so
  there's always air for the next burst.
- The kind of burst depends only on the air and the pressure just before it, and the regions of the
  page's map agree with that choice. The table's numbers, and drawing the map, are only tested.
- A suppressed burst builds pressure, unless that's already full. No other burst does, nor does time.
- However it's held, a laugh with no pauses reaches a gasp within 50 bursts.
- The caption gains exactly the bursts that are sent to the speaker, in order, and each is spelled as
  one word. Nothing else sends the speaker a burst, and none is sent or captioned while the speaker
  says that it's off. Turning a burst into sound, and drawing the caption, are only tested.
- Every burst raises the tears until the room is full, and they don't drain during a fit.

These are **only tested**:

- A hold of 40 or more suppresses a burst, which then costs half the air, and 70 seals the lips. A
  gasp forces them open, and so does a blast, for three more bursts.
- Each gasp wins back less air than the last, down to 18, until the lungs have been full again.
- Air returns after 0.4 seconds of silence, and a fit is over after 2.5.
- There's one voice. Up to three presses wait for it, and any more are neither heard nor captioned.
- At 130 cm the tears cover the mouth, and the laugh gargles.
- The voice's pitch, vowels and loudness. These are measured from its samples. Nobody has yet judged
  it by ear, and the levels to tune are in site/src/voice/gesture.stet.
- The controls, the jokes, the saved file, and what the page shows. test/real_sound.mjs plays the
  built page in real time, and counts its sounds against its caption.

## The code

In site/src, rules/ has the breath, the show and the queue of keys, with no vars or views. voice/
turns a burst into samples, stage/ draws the singer and the room, and panels/ has the controls.
theater.stet and hands.stet hold the state.

The page uses Stet's look, icons and toasts. It leaves out widgets/shortcuts, which reports presses,
since these keys are held and let go. The caption scrolls itself rather than using `follow`, which
moved the page tests from the simulated browser to Chromium, and made them much slower.
