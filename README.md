# The Laughing Machine

A cartoon singer with a working voice and not much breath. Play giggles, snorts and belly laughs
until they turn into helpless gasping and the room fills with tears. The page synthesizes every
sound, and has no recordings.

It's written in Stet, whose pages are experimental. It has only been tried in Chromium.

    stet run --watch                  # serves the page, and needs Node 22.15 or later
    stet prove --thorough
    stet test --thorough --scripts    # needs Chromium

## How to play

- **A, S, D, F and G** fire *ha, hee, ho, heh* and *hoo*, as do the keys on the screen. A held key
  repeats, and several take turns. Pressing the stage repeats the last syllable.
- **Point at the stage.** Up is a higher pitch, and right holds the laugh in. A mouse lets go when
  it leaves the stage. A finger, the arrow keys and the sliders leave things where they put them.
- **Hold it in** for giggles, then snorts, and then a blast.
- **B,** or the **Breathe** button, snatches a breath. Stopping wins air back too, but slowly.
- **Tell a joke,** one of the page's or your own. The longer the joke, the longer the laugh.
- **Keep laugh** keeps the latest fit as a take, and **1 to 9** play the takes on cue.
- **Save laugh** downloads the latest fit, or its last minute, as a WAV file. **Copy caption**
  copies every fit. **Start over** stops the sound, clears the caption and the tears, and restores
  the breath. It has no undo, and a reload clears the caption too.
- A hidden tab freezes the singer, who then goes on with the same fit, air, caption, and joke or
  take. So does going to another page, if the browser's history brings this one back as it was left.
- Leaving the page in any way lets go of every key, mouse button and finger, as does opening the
  browser's right-click menu.

## The rules

These must always hold:

- The caption never shows a syllable that hasn't begun to sound, and shows every one that has, until
  Start over.
- A typed joke is told whole or refused, and never cut.
- One click or two, the joke that was typed is the one that's told.
- Every long joke that's told to its end makes the singer gasp, however it's held. A long joke has
  100 characters or more, not counting spaces.
- Played to a singer with full air and no pressure, and left alone, a take gives the very bursts and
  timing that were kept. Only the gargle may differ, since it follows the tears.
- A take gets no free air, and never sounds over another burst.
- A take is kept whole or refused. Until it's deleted, only its name can change.
- A breath makes no sound, no syllable and no tears, and nothing is heard during one.
- One press of B gives one breath at most, of 40 air at most.
- A key that isn't being held never repeats.

### The sound

A syllable joins the caption, its count and what's copied or saved once its sound has begun. With a
working output, that's within 50 ms. It goes by the output's own clock, so a delay after that, as in
wireless headphones, isn't counted. The air, the tears and the face change when the burst is sent.

An output has stalled if the browser says that its sound is on, but plays nothing. Once a burst or a
breath has waited a second for one, the page says "The sound is stuck." until the output plays again
or Start over is pressed. What was waiting is then heard and captioned in order, unless Start over
cleared it. That message, and the one that the sound is off, are in sight whenever the stage is.

If the sound has fallen behind the face by more than a frame and 40 ms, as after an interruption, the
singer stands still while it catches up. That gives no air, and isn't in a take or a saved laugh.

### Snatching a breath

B, or the Breathe button, has the singer snatch a breath. It lasts 0.4 seconds, even if the lungs
fill sooner, and draws a unit of air every hundredth of a second, up to full. That's instead of the
air that silence gives. The pressure and the end of the fit go on as in any silence, and a saved
laugh has that silence.

If a burst is sounding, the breath comes when it ends, ahead of any waiting presses, held keys, joke
or take. Those go on afterwards. Presses made during a breath wait as they do during a burst.

Whatever the output did earlier, a breath is seen to start only once the burst before it has
finished sounding, and is heard as at least 0.35 seconds of silence. That goes for a take's own
breaths too. The singer stands still while waiting for that, and gets no extra air. A breath also
stands still whenever a joke or a take has the singer wait for the output.

B does nothing if the lungs are full, or if a breath is already waiting or under way. Holding it
doesn't repeat, and typed in a field it's only text. Start over cancels a breath. Shush! doesn't.

A long joke has to make the singer gasp, and that outranks B. So until its laugh has had a gasp, B
does nothing if the rest of the laugh might not use up the air. That's reckoned at 2 air a burst,
which is the least that one can cost. After the gasp, and in a shorter joke, B works as usual.

The singer is seen to breathe in, with a face that isn't the gasp's. The button shows its key, and
works under a second finger while a syllable is held. Unless a joke or a take drives the laugh, the
advice to a singer who's out of air is "Out of air! Press B to breathe."

### Jokes

A typed joke can have 200 characters, not counting spaces at either end. A longer one is refused
when it's told: the page says by how much it's too long, it stays in the field, and any joke that's
under way goes on. A joke that's told empties the field. A character is a Unicode code point, so
some emoji count as several.

For one second after a typed joke is told, pressing the button with the field empty does nothing.
Nor does a second click where the button was, if the page has scrolled to the stage. Otherwise, Tell
a joke steps through the book as quickly as it's pressed.

A typed joke is timed like the book's. Its punchline is all that follows the last sentence end with
more text after it. A sentence end is ".", "?", "!" or "…", then any closing quotation marks, then a
space. With none, the whole joke is the punchline. "Dr. Who" can fool this rule. The split doesn't
change which syllables a joke earns. The closing quotation marks are `" ' ” ’ » ›`.

A joke's card goes when its laugh ends or is stopped. On a small stage it covers the singer, so there
it leaves early. From when the punchline appears, it stays for 55 ms for each character of the
punchline, or 3.5 seconds if that's longer. The laugh doesn't wait for that. The card takes 0.4
seconds to fade, and with reduced motion it's gone at the same moment, with no fade.

While a joke drives the laugh, the advice to a singer who's out of air is to press Shush! If that
laugh has to wait for an output that's stalled or off, the singer waits too, and gets no air back.

### Keeping a take

Keep laugh makes a take of the latest fit, as far as it's been heard, whatever played it. It's
disabled while the caption is empty, and interrupts nothing. A take has each burst's syllable,
singer, pitch and hold, and the pause before it, with any breaths that were snatched in that pause.
It also has the seed of the burst's hiss, so that it sounds the same even if it joins a fit that's
under way. It has no joke card.

There are nine places, 1 to 9, and a new take gets the lowest that's free. If all are full, or the
fit has over 200 bursts, nothing is kept and the page says why.

A take is first named for its first three words in the caption, or all if it has fewer. It can be
renamed, with 1 to 24 characters, which are counted as a joke's are. Any other name is refused, with
the reason, and the old one stays. Delete asks first, and the other takes keep their numbers.

Takes outlast Start over and a reload, and every tab has the same ones. If the browser won't store a
change, the page says so, and the takes stay as they were. If what's stored can't be read, the page
says so, and works as if there were no takes. The next Keep laugh sets that text aside, under the
key "takes.unread". A browser that's killed can lose its last minute of changes, and it has no lock
to stop two tabs that make one within a few milliseconds from losing the first.

### Playing a take

A take's number key plays it from the start, as does its button, which shows its number, its name
and whether it's playing. Holding the key doesn't restart it. An empty place does nothing, and
digits typed in a field are only text. The top row's keys go by where they are, so they need no
Shift on any keyboard.

The singer performs a take with the breath of the moment, so a tired singer wheezes where the
rehearsal had a belly laugh. The air, the tears, the caption and Save laugh treat these bursts like
any others.

The first burst comes as soon as the voice is free. Each later one waits until the voice has been
silent for its pause. Presses and held keys get the voice first, with the player's own singer, pitch
and hold. The take then goes on, and loses nothing. While it waits for an output that's stalled or
off, the singer gets no air beyond what the pause gives. The pauses that such an output interrupts
can be heard shorter, though the saved file has them whole.

A take snatches each of its breaths once, at the same point in its pause, unless the lungs are full.
B works during a take too, and the take's own breath then waits for that one. Neither is free air,
since each costs 0.4 seconds of silence.

A take's bursts have their own singer, pitch and hold, wherever the pointer is. The stage shows
those, through the pauses too, and the player's own while a key has the voice. The sliders and the
choice of singer always show the player's own, which afterwards are as the player left them.

Playing a take stops any joke or take that's under way. Telling a joke stops a take, unless the joke
is refused. Shush!, Start over and deleting the take, in any tab, stop it too. Only Start over cuts
a burst short. During a take, the advice to a singer who's out of air is to press Shush!

At 1280 by 800, the stage, Keep laugh and all nine takes' buttons are in sight together. In a
smaller window, playing a take brings the stage into sight. With no takes, the page says how to make
one.

### The breath

Air and pressure are whole numbers from 0 to 100, and together they choose each burst.

| Air | Pressure | Burst |
|-|-|-|
| 0 to 6 | any | gasp |
| 7 to 29 | any | wheeze |
| 30 or more | 85 or more | blast |
| 30 or more | 55 to 84 | snort |
| 30 or more | 10 to 54 | giggle |
| 30 to 64 | under 10 | chuckle |
| 65 or more | under 10 | belly laugh |

## What's proved, and what's tested

The *show* is the page's record of the singer: the air, the pressure, the tears and the bursts. Its
time goes in ticks, 100 to a second. No proof says when a burst is really heard. The sound can run
behind the show, and then a pause with no breath in it is heard shorter, or not at all.

These are **proved** of the show, by the claims in site/src/rules:

- Air never goes below empty or above full.
- Every burst spends air. Only a gasp spends the last of it, and it draws more in before it ends, so
  there's always air for the next burst. Air never returns faster than a unit a tick.
- The kind of burst is the table's, for the air and the pressure just before it, and the regions of
  the page's map agree.
- A hold of 40 or more suppresses a burst, and 70 seals the lips. A gasp or a blast always forces
  them open, and the only other bursts that can escape a hold are the three after a blast.
- A suppressed burst costs half the air, and builds pressure unless that's already full. No other
  burst builds any, nor does time.
- However it's held, a laugh with no pause of 0.4 seconds reaches a gasp within 50 bursts.
- There's one voice. The show refuses a burst during another burst or a breath, and otherwise
  accepts it whenever the speaker is on.
- A breath can start just when no burst or breath is under way, every burst has begun to sound, and
  the lungs aren't full.
- A breath lasts 0.4 seconds, gives exactly 40 air or fills the lungs, and leaves the pressure as
  silence would. It makes no sound, syllable or tears, and doesn't put off the end of the fit.
- The show keeps exactly the bursts that are sent to the speaker, in order, and never drops one.
  None is sent while the speaker says that it's off.
- The caption has one word for each of those bursts that the speaker says has begun. That it doesn't
  shrink is checked each time. The speaker's answer, and how soon it's asked, are only tested.
- Every burst raises the tears until the room is full, and they don't drain during a fit. A fit is
  over after 2.5 seconds of silence. A burst is underwater just when the tears are 130 cm or more.
- Every fit starts with full air and no pressure. With full air and no pressure, a singer spends
  air and builds pressure just as a fresh one would, whatever came before.

These are proved of the code around the show, or checked by the compiler from app.stet and
package.stet:

- Up to three presses wait their turn, in order, and any more are dropped.
- A request for a breath is kept, unless the lungs are full or a breath is already waiting or under
  way. No key, joke or take gets a burst while it waits. Each breath uses up one request, or one of
  a take's own breaths.
- No breath starts unless the speaker has just said that it has nothing left to play. That its answer
  is right is only tested.
- Until a long joke has had its gasp, a breath is allowed just when the bursts that are left would
  still reach one, at 2 air each. Keeping track of whether the joke is long, the air and the gasp
  for this rule is only tested.
- Typed text is refused just when it's over 200 characters, not counting spaces at either end.
  Otherwise the joke that's made of it has all of that text, in order.
- Each word of a joke earns a burst for every two characters, rounded up, so a long joke earns at
  least the 50 within which there's a gasp. None is dropped, unless the joke is stopped or
  replaced.
- A fit is too long for a take just when it has over 200 bursts. Otherwise the take has every
  burst's syllable, singer, pitch, hold, seed, pause and breaths, in order.
- A new take gets the lowest free place, and finds none just when all nine are full. Keeping,
  renaming or deleting one changes no other, and renaming changes only its name. A typed name is
  accepted just when it has 1 to 24 characters, not counting spaces at either end.
- Only keeping, renaming and deleting write to the browser's storage, and nothing is deleted without
  a yes. What they write, and that it's read back, are only tested.
- A take's turn comes only when no key wants the voice. It gives its bursts in order, each once its
  pause has passed and that pause's breaths have been given. It gives no breath twice, or early.
- The mouse lets go of the strings without changing where they rest. Setting the pitch, the hold or
  the singer changes nothing else, whether or not the mouse has the strings.
- Only the show sends the speaker a burst, and only the speaker uses the browser's sound.
- The speaker synthesizes the very burst that it's sent. The proof stops before Web Audio.
- Only the Start over button can start over or silence the speaker, and starting over always
  silences it. Only the page's clock moves the show's time on.

Only recital.stet can change the page's show, and its five functions are proved to do just one
laugh, one breath, one tick, one update of the caption or a start over. Nothing stops a sixth from
putting back an earlier show, so a `tested claim` there looks for lost bursts after every event of
every page test.

These are **only tested**:

- What's heard. test/real_sound.mjs plays the built page in real time, and records Chromium's audio
  thread. Every kind of burst has to match, sample for sample, the file that's saved from the
  caption. No two sounds may overlap, even if frames come late or the output is interrupted. No
  syllable may be drawn before its sound has begun, or long after, and a stalled output is sent two
  bursts at most. Start over stops the sounds that it clears, within 40 ms and without a click.
- That a breath is seen only after the sound before it, is heard as 0.35 seconds of silence or more,
  and gives no air while it waits. This is tried with stalls before and during it.
- That the face gets back in step with the sound after a stall.
- The messages about the sound: when they come and go, and that they're inside the window.
- That the singer performs what a key, a joke or a take gives: each burst with the right syllable,
  singer, pitch, hold and seed, and each breath that's due.
- That the show gets 100 ticks a second unless it's waiting for the output, and that a joke's laugh
  has no pause but a breath, even if the output stalls or goes off. A long joke's gasp rests on that.
- That a press of B or Breathe asks for one breath, however long it's held, that Start over cancels
  it, and that takes which were stored before there were breaths still play.
- That a rested singer gives a whole take's very bursts and timing. This is tried on generated fits,
  on the page, and through the real speaker, though there without breaths.
- That a take gets no air while the output holds it up, what stops one, and its first name.
- That the page keeps the fit that has been heard, that every tab has the same takes, and what
  happens when the storage is full or can't be read.
- That the field and the card keep a joke whole, where its punchline starts, its timing, and when
  the card goes.
- That a second click leaves a typed joke alone, and that leaving the page lets go of the keys.
- Air does return after 0.4 seconds of silence, and three seconds restore the singer.
- A blast does leave the lips open for three more bursts, unless the lungs fill first.
- Each gasp wins back less air than the last, down to 18, until the lungs have been full again.
- The voice's pitch, vowels, loudness and gargle. These are measured from its samples. Nobody has
  yet judged it by ear, and the levels to tune are in site/src/voice/gesture.stet.
- The controls, the advice, the saved file, and all that the page draws, including the caption and
  the map.
- The stage, the caption, the keys and Breathe fit the window together, from 320 by 480 or 568 by
  320 up. So do the book's jokes, and 200 capitals of ordinary text. That many of the widest letters
  may not.
- The takes are in sight at 1280 by 800, and playing one brings the stage into sight.

## The code

In site/src, rules/ has the breath, the show, the queue of keys, the jokes, the strings and the
takes, with no vars or views. voice/ turns a burst into samples, stage/ draws the singer and the
room, and panels/ has the controls. recital.stet, theater.stet, hands.stet and repertoire.stet hold
the state. saved/ records the stored takes' type, so run `stet accept` after changing that.

The page uses Stet's look, icons, toasts and dialogs, and widgets/shortcuts for the takes' keys.
That reports presses, so the syllables' keys, which are held and let go, do without it. B shares
their handler, so that it too goes by its place on a keyboard with no Latin letters. The takes
aren't in a `storage.slot`, which goes on showing a change that the browser has refused. The
messages about the sound aren't toasts, since the page can't take a toast back when the sound
returns. The caption scrolls itself rather than using `follow`, which moved the page tests from the
simulated browser to Chromium, and made them much slower.
