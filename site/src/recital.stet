// The page's one show. Only this file can assign to it, and no proof would stop a new function here
// from putting back an earlier value. So keep this file to these five steps.
import ./rules/burst { Strings, Syllable }
import ./rules/show { Show, Speaker }

pub var show = opening_show()

var bursts_played = 0
tested claim @show.sent.size == @bursts_played

// This is only for the var's first value, which the claim in app.stet can't name.
fn opening_show() -> Show { Show() }

pub fn laugh(syllable: Syllable, strings: Strings, seed: Size? = none) {
  // The show changes by just one `laugh`, so all that's proved of that is true of the page.
  claim Show.laugh.calls.size == 1
  claim before Show.laugh(current, _, _, _) { current == old @show }
  claim every Show.laugh(changed, _, _, _) returned _ { @show == changed }

  if @show.laugh(syllable, strings, seed: seed) { @bursts_played += 1 }
}

pub fn breathe() {
  claim Show.breathe.calls.size == 1
  claim before Show.breathe(current) { current == old @show }
  claim every Show.breathe(changed) returned _ { @show == changed }

  _ = @show.breathe()
}

pub fn listen(unheard: Size) {
  claim Show.listen.calls.size == 1
  claim before Show.listen(current, _) { current == old @show }
  claim every Show.listen(changed, _) returned _ { @show == changed }

  @show.listen(unheard)
}

pub fn tick() {
  claim Show.tick.calls.size == 1
  claim before Show.tick(current) { current == old @show }
  claim every Show.tick(changed) returned _ { @show == changed }

  @show.tick()
}

pub fn start_over() {
  // No sound outlives its syllable.
  claim Speaker.silence called
  claim @show.sent.is_empty()

  Speaker.silence()
  @show = Show()
  @bursts_played = 0
}
