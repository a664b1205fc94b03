# The Laughing Machine

A cartoon singer with a working voice and not much breath. Play giggles, snorts and belly laughs
until they turn into helpless gasping and the room fills with tears. The page synthesizes every
sound, and has no recordings.

It's written in Stet, whose pages are experimental. It has only been tried in Chromium.

    stet run --watch                  # serves the page, and needs Node 22.15 or later
    stet prove --thorough
    stet test --thorough --scripts    # needs Chromium

## Open questions

SPEC.md doesn't settle these. Each gives what the page does today, and then the alternative.

- **Should a laugh be harder to lose?** Start over can't be undone, a reload clears the caption, and
  once a new fit begins the last one can't be saved. The page could ask first, and keep the caption.
- **Should a typed joke be kept whole?** The field cuts a paste at 160 characters without saying so,
  and empties once the joke is told. It could say so, and keep the joke.
- **What should a stalled output do?** If the browser says that its sound is on but plays nothing,
  two syllables are captioned before they're heard, and then the keys do nothing, with no message.
  The caption could wait for each sound to start, and the page could say that the sound is stuck.
- **How long is a long joke?** A gasp takes 15 bursts with the mouth open, and up to 36 under a
  steady hold, so a one-liner that's held in may not reach one. Holding in could cost more air.
- **Should time pass in a hidden tab?** The singer is frozen, and goes on with the same fit and the
  same air. The singer could have rested meanwhile.

## How to play

- **A, S, D, F and G** fire *ha, hee, ho, heh* and *hoo*, as do the keys on the screen. A held key
  repeats, and several take turns. Pressing the stage repeats the last syllable.
- **Point at the stage.** Up is a higher pitch, and right holds the laugh in. A mouse lets go when it
  leaves the stage. A finger, the arrow keys and the sliders leave things where they put them.
- **Hold it in** for giggles, then snorts, and then a blast. **Stop** for a moment to breathe.
- **Tell a joke,** one of the page's or your own. The longer the joke, the longer the laugh.
- **Save laugh** downloads the latest fit, or its last minute, as a WAV file. **Copy caption** copies
  every fit. **Start over** stops the sound, clears the caption and the tears, and restores the
  breath.

## The rules

Air and pressure are whole numbers from 0 to 100, and together they choose each burst.

| Air | Pressure | Burst |
|-|-|-|
| 0 to 6 | any | gasp |
| 7 to 29 | any | wheeze |
| 30 or more | 85 or more | blast |
| 30 or more | 55 to 84 | snort |
| 30 or more | 10 to 54 | giggle |
| 30 to 64 | under 10 | chuckle |
| 65 or more | under 10 | belly laugh |

These are **proved** of the `Show` that the page runs, by the claims in site/src/rules. Their times
are counted in the rules' ticks, of which there are 100 in a second.

- Air never goes below empty or above full.
- Every burst spends air. Only a gasp spends the last of it, and it draws more in before it ends, so
  there's always air for the next burst. Air never returns faster than a unit a tick.
- The kind of burst is the table's, for the air and the pressure just before it, and the regions of
  the page's map agree.
- A hold of 40 or more suppresses a burst, and 70 seals the lips. A gasp or a blast always forces
  them open, and the only other bursts that can escape a hold are the three after a blast.
- A suppressed burst costs half the air, and builds pressure unless that's already full. No other
  burst builds any, nor does time.
- However it's held, a laugh with no pause of 0.4 seconds reaches a gasp within 50 bursts.
- There's one voice: the show refuses a burst until the last has ended, and then accepts one
  whenever the speaker is on.
- The caption gains exactly the bursts that are sent to the speaker, in order, and none of the
  show's methods drops one. Each is spelled as one word, of letters alone. None is sent or captioned
  while the speaker says that it's off.
- Every burst raises the tears until the room is full, and they don't drain during a fit. A fit is
  over after 2.5 seconds of silence. A burst is underwater just when the tears are 130 cm or more.

These are proved of the code around the show, or checked by the compiler from app.stet and
package.stet:

- The queue keeps up to three presses, gives them out in order, and drops any more.
- The mouse lets go of the strings without changing where they rest. Setting the pitch, the hold or
  the singer changes nothing else, whether or not the mouse has the strings.
- Nothing but the show sends the speaker a burst, and no other file uses the browser's sound.
- The speaker synthesizes the very burst that it's sent. The proof stops before Web Audio.
- Only the Start over button can start over or silence the speaker, and starting over always
  silences it. Only the page's clock moves the show's time on.

Only recital.stet can change the page's show, and its three functions are proved to do just one
laugh, one tick or a start over. Nothing stops a fourth from putting back an earlier show, so a
`tested claim` there looks for lost syllables after every event of every page test.

These are **only tested**:

- What's heard. test/real_sound.mjs plays the built page in real time, and records Chromium's audio
  thread. Every kind of burst has to match, sample for sample, the file that's saved from the
  caption. No two sounds may overlap, even if frames come late or the output is interrupted. The
  singer waits for an output that has stalled, so the caption is at most one burst ahead of the one
  that's sounding. Start over stops the sounds that it clears, within 40 ms and without a click.
- That the page feeds the show the right syllable, pitch and hold, and 100 ticks a second, and so
  that a long joke ends in gasping.
- Air does return after 0.4 seconds of silence, and three seconds restore the singer.
- A blast does leave the lips open for three more bursts, unless the lungs fill first.
- Each gasp wins back less air than the last, down to 18, until the lungs have been full again.
- The voice's pitch, vowels, loudness and gargle. These are measured from its samples. Nobody has yet
  judged it by ear, and the levels to tune are in site/src/voice/gesture.stet.
- The controls, the jokes, the saved file, and all that the page draws, including the caption and
  the map.
- The stage, the caption and the keys fit the window together, from 320 by 480 or 568 by 320 up. So
  do the book's jokes, and 160 capitals of ordinary text. That many of the widest letters may not.

## The code

In site/src, rules/ has the breath, the show, the queue of keys and the strings, with no vars or
views. voice/ turns a burst into samples, stage/ draws the singer and the room, and panels/ has the
controls. recital.stet, theater.stet and hands.stet hold the state.

The page uses Stet's look, icons and toasts. It leaves out widgets/shortcuts, which reports presses,
since these keys are held and let go. The caption scrolls itself rather than using `follow`, which
moved the page tests from the simulated browser to Chromium, and made them much slower.
