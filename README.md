# The Laughing Machine

The Laughing Machine is a web page for children and amateur puppeteers. It shows a cartoon singer
with a working voice and not much air. You play giggles, snorts and belly laughs until they turn
into helpless gasping, while the room fills with tears and a caption spells out the laugh. The page
synthesizes every sound, and has no recordings.

## Start it

The page is written in Stet. With Stet and Node 22.15 or later, run this in the project's folder,
and then open the address that it prints.

    stet run --watch

## Play a first laugh

Turn your sound on, and keep the mouse off the stage, which is the picture of the singer.

1. Tap **A**, **S** and **D**, one after another. The caption under the stage reads:

       HA HEE HO

2. Click **Start over**, and hold **A** down until the singer gasps, which takes just over three
   seconds. The laugh gets weaker as the air runs out:

       HA HA HA HA HA ha ha ha ha ha ha hhhah hhhah hhhah HAAAH

3. Click **Start over**, and press the **right arrow** ten times to seal the singer's lips. Hold
   **A** down until the laugh blows them open:

       HMPH mmf mmf mmf mmf sngk sngk BWAAH

## How a laugh works

A **burst** is one sound of a laugh, such as "HA", and is one word in the caption. A **fit** is a
run of bursts, which is over after 2.5 seconds of silence. The **hold** is how hard the singer tries
to keep the laugh in, from 0 to 100. A hold of 40 or more suppresses a burst, and 70 seals the lips.

Each burst spends **air**, and a suppressed one builds **pressure**. Both are whole numbers from 0
to 100, and together they choose the kind of the next burst.

| Air | Pressure | Burst |
|-|-|-|
| 0 to 6 | any | gasp |
| 7 to 29 | any | wheeze |
| 30 or more | 85 or more | blast |
| 30 or more | 55 to 84 | snort |
| 30 or more | 10 to 54 | giggle |
| 30 to 64 | under 10 | chuckle |
| 65 or more | under 10 | belly laugh |

A gasp wins some air back, and so does silence, but slowly. A **breath** is a quick, silent gulp of
air that you have the singer snatch. A **take** is a fit that you've kept, to be played again. The
**output** is the part of the browser that plays the sound.

## The controls

- **A, S, D, F and G** fire the syllables *ha, hee, ho, heh* and *hoo*, as do the keys on the
  screen. A held key repeats, and several take turns. Pressing the stage repeats the last syllable.
- **Pointing at the stage** pulls the singer's strings. Up is a higher pitch, and right is a harder
  hold. A mouse lets go when it leaves the stage. A finger, the arrow keys and the sliders leave the
  strings where they put them.
- **B,** or the **Breathe** button, snatches a breath.
- **Tell a joke** tells one from the page's book, or one that you've typed. The longer the joke, the
  longer the laugh.
- **Keep laugh** keeps the latest fit as a take, and **1 to 9** play the takes.
- **Shush!** stops a joke or a take.
- **Save laugh** downloads the latest fit, or its last minute, as a WAV file. **Copy caption**
  copies every fit.
- **Start over** stops the sound, clears the caption and the tears, and leaves the singer with full
  air and no pressure.

## Rules that must always hold

- Air is counted in whole units, and never goes below empty or above full.
- The kind of burst is chosen from the air left and the pressure held.
- The caption has exactly one syllable for every burst heard, until Start over. It never shows one
  that hasn't begun to sound.
- A typed joke is told whole or refused, and never cut.
- One click or two, the joke that was typed is the one that's told.
- Every long joke that's told to its end makes the singer gasp, however it's held. A long joke has
  100 characters or more, not counting spaces.
- Played to a singer with full air and no pressure, and left alone, a take gives the very bursts and
  timing that were kept. Only the gargle of a singer who's under the tears may differ.
- A take gets no free air, and never sounds over another burst.
- A take is kept whole or refused. Until it's deleted, only its name can change.
- A breath makes no sound, no syllable and no tears, and nothing is heard during one.
- One press of B gives one breath at most, of 40 air at most.
- A key that isn't being held never repeats.

## What's proved, and what's tested

Stet proves a *claim* for every input, while a test tries only some. The first of these commands
proves the claims, and the second runs the tests, which need Chromium.

    stet prove --thorough
    stet test --thorough --scripts

In short, it's proved that the air stays within its limits, that the table chooses each burst, and
that the caption has one word for each burst that's reported to have begun. What's really heard and
drawn, and when, is only tested. The lists below have the rest.

The *show* is the page's record of the singer: the air, the pressure, the tears and the bursts. Its
time goes in ticks, 100 to a second. The *speaker* is the code that hands its bursts to the output.

These are **proved** of the show, by the claims in site/src/rules:

- Air never goes below empty or above full.
- Every burst spends air. Only a gasp spends the last of it, and it draws more in before it ends, so
  there's always air for the next burst. Air never returns faster than a unit a tick.
- The kind of burst is the table's, for the air and the pressure just before it, and the regions of
  the page's map agree.
- A hold of 40 or more suppresses a burst, and 70 seals the lips. A gasp or a blast always forces
  them open, and the only other bursts that can escape a hold are the three after a blast.
- A suppressed burst costs half the air, and builds pressure unless that's already full. No other
  burst builds any, nor does time.
- However it's held, a laugh with no pause of 0.4 seconds reaches a gasp within 50 bursts.
- There's one voice. The show refuses a burst during another burst or a breath, and otherwise
  accepts it whenever the speaker is on.
- A breath can start just when no burst or breath is under way, every burst has begun to sound, and
  the lungs aren't full.
- A breath lasts 0.4 seconds, gives exactly 40 air or fills the lungs, and leaves the pressure as
  silence would. It makes no sound, syllable or tears, and doesn't put off the end of the fit.
- The show keeps exactly the bursts that are sent to the speaker, in order, and never drops one.
  None is sent while the speaker says that it's off.
- The caption has one word for each of those bursts that the speaker says has begun. That it doesn't
  shrink is checked each time. The speaker's answer, and how soon it's asked, are only tested.
- Every burst raises the tears until the room is full, and they don't drain during a fit. A fit is
  over after 2.5 seconds of silence. A burst is underwater just when the tears are 130 cm or more.
- Every fit starts with full air and no pressure. With full air and no pressure, a singer spends
  air and builds pressure just as a fresh one would, whatever came before.

These are proved of the code around the show, or checked by the compiler from app.stet and
package.stet:

- Up to three presses wait their turn, in order, and any more are dropped.
- A request for a breath is kept, unless the lungs are full or a breath is already waiting or under
  way. No key, joke or take gets a burst while it waits. Each breath uses up one request, or one of
  a take's own breaths.
- No breath starts unless the speaker has just said that it has nothing left to play. That its
  answer is right is only tested.
- Until a long joke has had its gasp, a breath is allowed just when the bursts that are left would
  still reach one, at 2 air each. Keeping track of whether the joke is long, the air and the gasp
  for this rule is only tested.
- Typed text is refused just when it's over 200 characters, not counting spaces at either end.
  Otherwise the joke that's made of it has all of that text, in order.
- Each word of a joke earns a burst for every two characters, rounded up, so a long joke earns at
  least the 50 within which there's a gasp. None is dropped, unless the joke is stopped or
  replaced.
- A fit is too long for a take just when it has over 200 bursts. Otherwise the take has every
  burst's syllable, singer, pitch, hold, seed, pause and breaths, in order.
- A new take gets the lowest free place, and finds none just when all nine are full. Keeping,
  renaming or deleting one changes no other, and renaming changes only its name. A typed name is
  accepted just when it has 1 to 24 characters, not counting spaces at either end.
- Only keeping, renaming and deleting write to the browser's storage, and nothing is deleted without
  a yes. What they write, and that it's read back, are only tested.
- A take's turn comes only when no key wants the voice. It gives its bursts in order, each once its
  pause has passed and that pause's breaths have been given. It gives no breath twice, or early.
- The mouse lets go of the strings without changing where they rest. Setting the pitch, the hold or
  the singer changes nothing else, whether or not the mouse has the strings.
- Only the show sends the speaker a burst, and only the speaker uses the browser's sound.
- The speaker synthesizes the very burst that it's sent. The proof stops before Web Audio.
- Only the Start over button can start over or silence the speaker, and starting over always
  silences it. Only the page's clock moves the show's time on.

Only recital.stet can change the page's show, and its five functions are proved to do just one
laugh, one breath, one tick, one update of the caption or a start over. Nothing stops a sixth from
putting back an earlier show, so a `tested claim` there looks for lost bursts after every event of
every page test.

These are **only tested**:

- What's heard. Scripts in test/ play the built page in real time, and record Chromium's audio
  thread. Every kind of burst has to match, sample for sample, the file that's saved from the
  caption. No two sounds may overlap, even if frames come late or the output is interrupted. No
  syllable may be drawn before its sound has begun, or long after, and a stalled output is sent two
  bursts at most. Start over stops the sounds that it clears, within 40 ms and without a click.
- That a breath is seen only after the sound before it, is heard as 0.35 seconds of silence or more,
  and gives no air while it waits. This is tried with stalls before and during it.
- That the face gets back in step with the sound after a stall.
- The messages about the sound: when they come and go, and that they're inside the window.
- That the singer performs what a key, a joke or a take gives: each burst with the right syllable,
  singer, pitch, hold and seed, and each breath that's due.
- That the show gets 100 ticks a second unless it's waiting for the output, and that a joke's laugh
  has no pause but a breath, even if the output stalls or goes off. A long joke's gasp rests on
  that.
- That a press of B or Breathe asks for one breath, however long it's held, that Start over cancels
  it, and that a stored take with no record of breaths still plays.
- That a rested singer gives a whole take's very bursts and timing. This is tried on generated fits,
  on the page, and through the real speaker, though there without breaths.
- That a take gets no air while the output holds it up, what stops one, and its first name.
- That the page keeps the fit that has been heard, that every tab has the same takes, and what
  happens when the storage is full or can't be read.
- That the field and the card keep a joke whole, where its punchline starts, its timing, and when
  the card goes.
- That a second click leaves a typed joke alone.
- That leaving the page lets go of the keys, and that a joke goes on afterwards with no air won.
- Air does return after 0.4 seconds of silence, and three seconds restore the singer.
- A blast does leave the lips open for three more bursts, unless the lungs fill first.
- Each gasp wins back less air than the last, down to 18, until the lungs have been full again.
- The voice's pitch, vowels, loudness and gargle. These are measured from its samples.
- The controls, the advice, the saved file, and all that the page draws, including the caption and
  the map of air and pressure.
- The stage, the caption, the keys and Breathe fit the window together, from 320 by 480 or 568 by
  320 up. So do the book's jokes, and 200 capitals of ordinary text.
- The takes are in sight at 1280 by 800, and playing one brings the stage into sight.

## The finer rules

### Snatching a breath

A breath lasts 0.4 seconds, even if the lungs fill sooner, and draws a unit of air every hundredth
of a second, up to full. That's instead of the air that silence gives. The pressure and the end of
the fit go on as in any silence, and a saved laugh has that silence.

If a burst is sounding, the breath comes when it ends, ahead of any waiting presses, held keys, joke
or take. Those go on afterwards. Presses made during a breath wait as they do during a burst.

B does nothing if the lungs are full, or if a breath is already waiting or under way. Holding it
doesn't repeat, and typed in a field it's only text. Start over cancels a breath. Shush! doesn't.

A long joke has to make the singer gasp, and that outranks B. So until its laugh has had a gasp, B
does nothing if the rest of the laugh might not use up the air. That's reckoned at 2 air a burst,
which is the least that one can cost. After the gasp, and in a shorter joke, B works as usual.

The singer is seen to breathe in, with a face that isn't the gasp's. The Breathe button shows its
key, and works under a second finger while a syllable is held.

A singer who's out of air is advised "Out of air! Press B to breathe." While a joke or a take drives
the laugh, the advice is to press Shush! instead.

### Jokes

A typed joke can have 200 characters, not counting spaces at either end. A longer one is refused
when it's told: the page says by how much it's too long, it stays in the field, and any joke or take
that's under way goes on. A joke that's told empties the field. A character is a Unicode code point,
so some emoji count as several.

For one second after a typed joke is told, pressing the button with the field empty does nothing.
Nor does a second click where the button was, if the page has scrolled to the stage. Otherwise, Tell
a joke steps through the book as quickly as it's pressed.

A typed joke is timed like the book's. Its punchline is all that follows the last sentence end with
more text after it. A sentence end is ".", "?", "!" or "…", then any closing quotation marks, then a
space. With none, the whole joke is the punchline. The split doesn't change which syllables a joke
earns. The closing quotation marks are `" ' ” ’ » ›`.

A joke is shown on a card, which goes when its laugh ends or is stopped. On a small stage the card
covers the singer, so there it leaves early. From when the punchline appears, it stays for 55 ms for
each character of the punchline, or 3.5 seconds if that's longer. The laugh doesn't wait for that.
The card takes 0.4 seconds to fade, and with reduced motion it's gone at the same moment, with no
fade.

### Keeping a take

Keep laugh makes a take of the latest fit, as far as it's been heard, whatever played it. It's
disabled while the caption is empty, and interrupts nothing. A take has each burst's syllable,
singer, pitch and hold, and the pause before it, with any breaths that were snatched in that pause.
It also has the seed of the burst's hiss, so that it sounds the same even if it joins a fit that's
under way. It has no joke card.

There are nine places, 1 to 9, and a new take gets the lowest that's free. If all are full, or the
fit has over 200 bursts, nothing is kept and the page says why.

A take is first named for its first three words in the caption, or all if it has fewer. It can be
renamed, with 1 to 24 characters, which are counted as a joke's are. Any other name is refused, with
the reason, and the old one stays. Delete asks first, and the other takes keep their numbers.

Takes outlast Start over and a reload, and every tab has the same ones. A stored take that has no
record of breaths still plays. If the browser won't store a change, the page says so, and the takes
stay as they were. If what's stored can't be read, the page says so, and works as if there were no
takes. The next Keep laugh sets that text aside, under the key "takes.unread".

### Playing a take

A take's number key plays it from the start, as does its button, which shows its number, its name
and whether it's playing. Holding the key doesn't restart it. An empty place does nothing, and
digits typed in a field are only text. The top row's keys go by where they are, so they need no
Shift on any keyboard.

The singer performs a take with the air and pressure of the moment, so a tired singer wheezes where
the rehearsal had a belly laugh. The air, the tears, the caption and Save laugh treat these bursts
like any others.

The first burst comes as soon as the voice is free. Each later one waits until the voice has been
silent for its pause. Presses and held keys get the voice first, with the player's own singer, pitch
and hold. The take then goes on, and loses nothing.

A take snatches each of its breaths once, at the same point in its pause, unless the lungs are full.
B works during a take too, and the take's own breath then waits for that one. Neither is free air,
since each costs 0.4 seconds of silence.

A take's bursts have their own singer, pitch and hold, wherever the pointer is. The stage shows
those, through the pauses too, and the player's own while a key has the voice. The sliders and the
choice of singer always show the player's own, which afterwards are as the player left them.

Playing a take stops any joke or take that's under way. Telling a joke stops a take, as do Shush!,
Start over and deleting the take in any tab. Only Start over cuts a burst short.

At 1280 by 800, the stage, Keep laugh and all nine takes' buttons are in sight together. In a
smaller window, playing a take brings the stage into sight. With no takes, the page says how to make
one.

### Waiting for the output

The air, the tears and the face change when a burst is sent to the output. Its syllable joins the
caption, the count and what's copied or saved once its sound has begun, by the output's own clock.
With a working output, that's within 50 ms.

An output can be off, or it can stall, which means that the browser says that its sound is on but
plays nothing. The singer stands still in these three cases, and wins no air by waiting:

- **A breath is due, and the burst before it is still to finish sounding.** So whatever the output
  did earlier, a breath is seen to start only after that burst, and is heard as at least 0.35
  seconds of silence. That goes for a take's own breaths too.
- **A joke or a take has to wait for an output that's stalled or off.** A breath stands still then
  too, and a take gets no air beyond what its pauses give.
- **The sound has fallen behind the face** by more than a frame and 40 ms, as after an interruption,
  and is catching up. That wait isn't in a take or a saved laugh.

Once a burst or a breath has waited a second for a stalled output, the page says "The sound is
stuck." until the output plays again or Start over is pressed. What was waiting is then heard and
captioned in order, unless Start over cleared it. That message, and the one that the sound is off,
are in sight whenever the stage is.

### Leaving the page

A hidden tab freezes the singer, who then goes on with the same fit, air, caption, and joke or take.
So does going to another page, if the browser's history brings this one back as it was left. Leaving
the page in any way lets go of every key, mouse button and finger, as does opening the browser's
right-click menu.

## Limits

- Stet's pages are experimental, and this one has only been tried in Chromium. Nobody has judged the
  voice by ear.
- A touch screen gives no sound until a finger has lifted once, so a first hold is silent.
- In a dark high-contrast mode, the bars look empty and the map is hard to read.
- Start over has no undo, and a reload clears the caption too.
- The page doesn't say why a long joke refuses B, or that Save laugh kept only the last minute.
- "Dr. Who" can fool the rule that finds a punchline, and a joke of 200 of the widest letters may
  not fit the stage.
- A double click on Keep laugh can keep the fit twice.
- One damaged take hides all nine, and a second mishap overwrites the text that was set aside.
- A tab that's still running the page from before breaths strips them from the stored takes.
- A browser that's killed can lose its last minute of changes to the takes. It also has no lock, so
  if two tabs change them within a few milliseconds, the first change can be lost.
- The caption doesn't allow for a delay after the output, as in wireless headphones.
- When the sound runs behind the face, a pause with no breath in it is heard shorter, or not at all.
  That goes for a take's pauses too, though the saved file has them whole.
- After a long stall and a very late frame, a breath across the end of a fit might be heard a little
  short. Nobody has seen that.

## The code

The page is in site/src. There, rules/ has the rules and their claims, with no vars or views. voice/
turns a burst into samples, stage/ draws the singer and the room, and panels/ has the controls.
These files join them up:

| File | Its job |
|-|-|
| theater.stet | It takes the cues, knows who drives the laugh, and has the singer perform. |
| timekeeper.stet | It moves time on, and has every case in which the singer waits. |
| output.stet | It answers questions about the output. |
| monitor.stet | It captions what has begun to sound, and notices when the sound is off or stuck. |
| recital.stet | It holds the show. |
| hands.stet | It holds the player's singer, pitch and hold. |
| repertoire.stet | It stores the takes. |

The voice's levels are tuned in voice/gesture.stet. saved/ records the stored takes' type, so run
`stet accept` after changing that.

Most tests are beside the code that they check. breathing.tests and playing.tests follow a breath
and a take through the whole page, and stalled_output/ has the page tests of an output that stalls
or is off. Their helpers are in audience.tests, and their fake speakers in rules/speakers.tests. The
scripts in test/ cover what needs a real browser, with the helpers in test/helpers.

The page uses Stet's look, icons, toasts and dialogs, and widgets/shortcuts for the takes' keys.
That reports presses, so the syllables' keys, which are held and let go, do without it. B shares
their handler, so that it too goes by its place on a keyboard with no Latin letters. The takes
aren't in a `storage.slot`, which goes on showing a change that the browser has refused. The
messages about the sound aren't toasts, since the page can't take a toast back when the sound
returns. The caption scrolls itself rather than using `follow`, which would have every page test
run in Chromium, where they're much slower than in the simulated browser.
