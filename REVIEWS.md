# Reviews

## 2027-01-08, of commit 4f3eee3

I played the built page in Chromium, with keys, mouse and two fingers, and noted when each sound was
set to start on the output's clock. I also tried odd jokes and names, damaged storage, two tabs, a
hidden tab, a slow processor, some 400 window sizes, and a fit of 3,650 bursts.

On a faked clock, with random stalls and frame rates, 158 random fits with breaths were each kept
and played back exactly, and 108 long jokes all reached a gasp under random presses of B. Nobody has
listened, and no other browser was tried.

### Bugs

**1. Once the output has been interrupted, a breath starts while a burst is still sounding, and its
silence is cut short or lost.**

- **Input.** On a fresh page, hold A. Tap B during the 15th burst, "HAAAH", as in the ticket's case
  2. Early in that burst, interrupt the output for half a second. I called `suspend()` and then
  `resume()` on the page's AudioContext.
- **Right answer.** The gasp finishes, 0.4 seconds of silence follow, and then comes "HA". README.md
  says "If a burst is sounding, the breath comes when it ends". It allows a pause to be heard
  shorter only in a take.
- **What it did.** By the output's clock, the gasp sounded from 3.40 to 4.06 s. The singer was drawn
  breathing in from 3.47 to 3.88 s, wholly inside the gasp, and "HA" began at 4.06 s. So the 40 air
  came with no silence at all. It's the same if the output stalls and still says that it's on.
- **It outlasts the interruption.** In case 1, with 0.2 seconds of interruption in the 3rd burst and
  B in the 11th, the silence was 0.24 to 0.25 seconds in three runs. With no interruption it was
  0.30 to 0.43 seconds.

### For the owner to decide

These are gaps that README.md or the last closing note names. I saw each but the last.

- **A tab that's still running the page from before breaths strips them from every take.** Keep case
  1's laugh, which ends "ha ha". In a tab of commit e25004e, keep any other laugh. The first take now
  ends "hhhah hhhah", for good and with no warning, though only a take's name should ever change.
- **One damaged take hides all nine.** The page says so, and the next Keep laugh sets the text aside,
  but nothing on the page can bring it back. A second mishap overwrites what the first set aside.
- **A long joke refuses B without saying why.** Tell "ha" 50 times over, with no spaces, and tap B in
  the 11th, 18th and 25th bursts. The first two give a breath. The third lights the button just as
  they do, and gives none.
- **Save laugh cuts a long fit to its last minute,** and the page doesn't say that it has.
- **Start over clears the caption with no question and no undo,** and it's next to Copy caption.
- Two tabs that change the takes within a few milliseconds, or a killed browser, can lose a change.
