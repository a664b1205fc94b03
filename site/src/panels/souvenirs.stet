// Ways to take a laugh home, and to clear up after it.
import icons { Icon }
import worker
import widgets/toasts
import ../monitor
import ../recital
import ../rules/burst { Burst }
import ../stage/stage
import ../theater
import ../voice/recording { record_latest_fit }

action save_sound() {
  skip if running

  caption: List<Burst> = recital.show.caption()
  if await worker.run(() => record_latest_fit(caption)) is some(bytes) {
    Files.download(Files.from_bytes("laugh.wav", "audio/wav", bytes))
  } else {
    toasts.show("The laugh couldn't be saved.", kind: :error)
  }
}

action copy_caption() {
  skip if running

  if await Clipboard.write(recital.show.transcript()) {
    toasts.show("The caption has been copied.", kind: :success)
  } else {
    toasts.show("This browser wouldn't copy the caption.", kind: :error)
  }
}

fn start_over() {
  theater.start_over()
  monitor.start_over()
  stage.take_focus()
}

pub view Souvenirs() {
  live is_blank = recital.show.heard == 0

  <div class="souvenirs">
    <button disabled={@is_blank or save_sound.running} on.click={save_sound()}>
      <Icon name={icons.download}/>"Save laugh"
    </button>
    <button disabled={@is_blank} on.click={copy_caption()}>
      <Icon name={icons.copy_icon}/>"Copy caption"
    </button>
    // A burst or a take that's stuck can be cleared, even if the caption is empty.
    <StartOver is_disabled={recital.show.sent.is_empty() and theater.driver is not :kept_take(_)}/>
  </div>
}

// This is a view of its own, so that the claim in app.stet can allow just this button.
view StartOver(is_disabled: Bool) {
  <button disabled={is_disabled} on.click={start_over()}>
    <Icon name={icons.rotate_ccw}/>"Start over"
  </button>
}
