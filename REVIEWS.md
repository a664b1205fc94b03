# Reviews

## 2027-01-08, of commit 4f3eee3

I played the built page in Chromium, with keys, mouse and two fingers, and noted when each sound was
set to start on the output's clock. I also tried odd jokes and names, damaged storage, two tabs, a
hidden tab, a slow processor, some 400 window sizes, and a fit of 3,650 bursts.

On a faked clock, with random stalls and frame rates, 158 random fits with breaths were each kept
and played back exactly, and 108 long jokes all reached a gasp under random presses of B. Nobody has
listened, and no other browser was tried.

### Bugs

**1. Once the output has been interrupted, a breath starts while a burst is still sounding, and its
silence is cut short or lost.**

- **Input.** On a fresh page, hold A. Tap B during the 15th burst, "HAAAH", as in the ticket's case
  2. Early in that burst, interrupt the output for half a second. I called `suspend()` and then
  `resume()` on the page's AudioContext.
- **Right answer.** The gasp finishes, 0.4 seconds of silence follow, and then comes "HA". README.md
  says "If a burst is sounding, the breath comes when it ends". It allows a pause to be heard
  shorter only in a take.
- **What it did.** By the output's clock, the gasp sounded from 3.40 to 4.06 s. The singer was drawn
  breathing in from 3.47 to 3.88 s, wholly inside the gasp, and "HA" began at 4.06 s. So the 40 air
  came with no silence at all. It's the same if the output stalls and still says that it's on.
- **It outlasts the interruption.** In case 1, with 0.2 seconds of interruption in the 3rd burst and
  B in the 11th, the silence was 0.24 to 0.25 seconds in three runs. With no interruption it was
  0.30 to 0.43 seconds.

### For the owner to decide

These are gaps that README.md or the last closing note names. I saw each but the last.

- **A tab that's still running the page from before breaths strips them from every take.** Keep case
  1's laugh, which ends "ha ha". In a tab of commit e25004e, keep any other laugh. The first take now
  ends "hhhah hhhah", for good and with no warning, though only a take's name should ever change.
- **One damaged take hides all nine.** The page says so, and the next Keep laugh sets the text aside,
  but nothing on the page can bring it back. A second mishap overwrites what the first set aside.
- **A long joke refuses B without saying why.** Tell "ha" 50 times over, with no spaces, and tap B in
  the 11th, 18th and 25th bursts. The first two give a breath. The third lights the button just as
  they do, and gives none.
- **Save laugh cuts a long fit to its last minute,** and the page doesn't say that it has.
- **Start over clears the caption with no question and no undo,** and it's next to Copy caption.
- Two tabs that change the takes within a few milliseconds, or a killed browser, can lose a change.

## 2027-01-08, a second look, of commit fc1bd06

The code is as it was above, so that review's bug is still open. I played the built page in headless
Chromium, and tried what it didn't list: double clicks, Back and Forward, a fresh page's first touch,
reduced motion, dark and high-contrast modes, and other keyboard layouts. Nobody has listened, and no
other browser or real phone was tried.

These held: blocked storage, storage cleared by another tab, a stored shelf of the wrong size, Save
laugh while offline or with a key down, an output that calls itself "interrupted", and a pasted joke
of 300,000 characters. On a faked clock, a fit of 6,800 bursts took about 6 ms a frame, and could
still be saved and cleared.

### Bugs

**1. A double click on "Tell my joke" throws the typed joke away, and tells one of the book's.**

- **Input.** At 1280 by 800, type "Why did the cow cross the road? To get to the moovies!" and
  double-click Tell my joke. I tried 80, 150 and 300 ms between the clicks.
- **Right answer.** The cow joke is told. README.md says "A typed joke is told whole or refused, and
  never cut". The button said "Tell my joke" when the double click began, and the page is for
  children, who often click twice.
- **What it did.** After the second click, the card said "Why did the singer climb a ladder?". The
  typed joke's punchline was never shown, and it got no laugh. The field was empty, and Undo didn't
  bring the text back. A double click at 1920 by 1080 and a double tap at 1024 by 768 also told the
  book's joke. At 390 by 664, the typed one was told.

**2. A key that's down as the player leaves the page is stuck down when they come back.**

- **Input.** Come to the page from another. Hold A, and go Back, as with the mouse's Back button.
  Let go of A, and go Forward.
- **Right answer.** The laugh stops, since no key is held. That's what happens after a switch to
  another tab.
- **What it did.** The singer laughed on with nothing pressed, in three runs out of three. In the
  longest, there were 75 bursts after 20 seconds, and no sign of stopping. "ha" was drawn as down, and
  Shush! was disabled. Tapping A again stopped it.

**3. On a small phone with reduced motion, a long joke's card hides the singer for the whole laugh.**

- **Input.** At 320 by 480, with `prefers-reduced-motion: reduce`, press Tell a joke three times, for
  the snail. Tap Breathe some 5 seconds into the laugh.
- **Right answer.** The card goes once it's been read, as it does without that setting. The ticket
  says "The singer is plainly seen to breathe in", and the spec that tears rise in the room.
- **What it did.** The card stayed for all 82 bursts, some 30 seconds. It covered the mouth, the body,
  the breath's arrows and most of the tears, and left only the hat and the eyes. A typed joke of 186
  characters did the same, there and at 568 by 320.

### For the owner to decide

I saw each of these.

- **The ticket's case 8 is silent on a fresh page.** Hold "ha" with one finger, and nothing sounds.
  The page says "The browser has its sound off. Tap a key again." A second finger on Breathe doesn't
  help, and lifting the first gives one "HA". After one earlier tap, the case goes as written. The
  browser allows no sound until a finger has lifted, but README.md doesn't say so, and the page opens
  by saying "Hold it down to lose control."
- **On a phone, a long punchline goes before a child could read it.** A typed joke of 186 characters
  with no sentence end is all punchline, and its card was gone after 4 seconds. At the pace that the
  page allows for a setup, it needs 10.
- **A double click on Keep laugh can keep the fit twice,** and so use two of the nine places.
- **In a dark high-contrast mode, the Air and Pressure bars are always empty,** and the map's labels
  can hardly be read. The numbers beside the bars still show.
