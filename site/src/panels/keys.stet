// The five syllables and the breath, on the screen and on the keyboard.
import ../recital
import ../rules/burst { Syllable }
import ../theater

const breath_shortcut = "B"

pub fn key_down(event: KeyEvent) {
  // While Command is down, a Mac doesn't report the other keys as they're let go.
  if event.meta { theater.release_all() }
  if event.in_text_field or event.ctrl or event.alt or event.meta { return }
  if letter_for(event) == breath_shortcut {
    event.prevent_default()
    if not event.repeat { theater.breathe() }
    return
  }

  syllable = syllable_for(event) else return
  event.prevent_default()
  if not event.repeat { theater.press(:keyboard(event.code), syllable) }
}

pub fn key_up(event: KeyEvent) { theater.release(:keyboard(event.code)) }

// A key that's let go in another window or on another page is never reported.
task let_go_on_leaving {
  loop {
    await Window.wait_for(["blur", "visibilitychange", "pagehide"])
    theater.release_all()
  }
}

// A keyboard that has no Latin letters goes by where its keys are.
fn letter_for(event: KeyEvent) -> Text? {
  if event.key.size == 1 { event.key.upper_ascii() } else { try event.code.strip_prefix("Key") }
}

expect letter_for(KeyEvent { key: "и", code: "KeyB" }) == breath_shortcut

fn syllable_for(event: KeyEvent) -> Syllable? {
  letter = try letter_for(event)
  Syllable.all.first_where(syllable => syllable.shortcut == letter)
}

expect syllable_for(KeyEvent { key: "ы", code: "KeyS" }) == :hee
expect syllable_for(KeyEvent { key: "a", code: "KeyQ" }) == :ha
expect syllable_for(KeyEvent { key: "q", code: "KeyA" }) is none

pub view Keys() {
  <div class="keys" role="group" aria-label="Syllables and breath">
    for syllable in Syllable.all { <Key syllable={syllable}/> }
    <BreathKey/>
  </div>
}

view Key(syllable: Syllable) {
  <button
    class="key {syllable.name}"
    class.down={theater.cues.is_held(syllable)}
    aria-label={syllable.name}
    aria-keyshortcuts={syllable.shortcut}
    on.pointerdown={if event.button == 0 { theater.press(:pointer(event.id), syllable) }}
    // With this, the key follows a pointer that slides off it, and so hears it lift.
    on.pointermove={}
    on.pointerup={theater.release(:pointer(event.id))}
    on.pointercancel={theater.release(:pointer(event.id))}
    on.contextmenu.prevent={event.stop_propagation()}
    // A click with no count came from Enter, Space or a screen reader.
    on.click={if event.click_count == 0 { theater.tap(syllable) }}
  >
    {syllable.name}
    <kbd>{syllable.shortcut}</kbd>
  </button>
}

view BreathKey() {
  <button
    class="key breathe"
    class.down={theater.cues.wants_breath or recital.show.lungs.is_snatching()}
    aria-label="Breathe"
    aria-keyshortcuts={breath_shortcut}
    // A second finger makes no click.
    on.pointerdown={if event.button == 0 { theater.breathe() }}
    on.contextmenu.prevent={event.stop_propagation()}
    on.click={if event.click_count == 0 { theater.breathe() }}
    // Enter would click again and again while it's held.
    on.keydown={if event.repeat and event.key == "Enter" { event.prevent_default() }}
  >
    "Breathe"
    <kbd>{breath_shortcut}</kbd>
  </button>
}
