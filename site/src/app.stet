import widgets/dialog
import widgets/toasts

// Tasks wake in the order of these imports, and the stage has to draw a frame after its ticks.
import ./timekeeper

import ./monitor
import ./panels/caption { Caption }
import ./panels/card { JokeCard }
import ./panels/cast { Cast }
import ./panels/comedian { JokeForm }
import ./panels/gauges { Gauges }
import ./panels/keys { Keys }
import ./panels/prompter { Prompter }
import ./panels/sliders { Sliders }
import ./panels/souvenirs { Souvenirs }
import ./panels/takes { Takes }
import ./recital
import ./repertoire
import ./rules/show { Show, Speaker }
import ./stage/stage { Stage }
import ./theater
import ./voice/speaker { WebSpeaker }

with Speaker = WebSpeaker {}

// Nothing on the page plays a burst but the one function that also keeps it for the caption.
claim never uses Speaker.play except [Show.laugh]
claim never uses Show.laugh except [theater.perform]

// A breath is only ever snatched on cue, too.
claim never uses Show.breathe except [theater.perform]

// Nothing adds to the caption but the one function that asks the speaker what has been heard.
claim never uses Show.listen except [monitor.listen]

// Only the Start over button swaps the show for a new one, or cuts a sound short.
claim never uses Show.new except [recital.opening_show, theater.start_over]
claim never uses Speaker.silence except [theater.start_over]
claim never uses theater.start_over except [souvenirs.StartOver]

// Only the clock moves the show's time on.
claim never uses Show.tick except [timekeeper.keep_time]

// What's stored changes only as a shelf of takes can, and no take is deleted without asking.
claim never uses Storage.set except [repertoire.keep, repertoire.rename, repertoire.delete]
claim before repertoire.delete(_, _) { dialog.confirm returned true }

fn key_down(event: KeyEvent) {
  keys.key_down(event)
  sliders.key_down(event)
  takes.key_down(event)
}

view Page() {
  <main
    class="light"
    on.keydown={key_down(event)}
    on.keyup={keys.key_up(event)}
    // The browser's menu takes the keys. A control that opens no menu has to stop this event.
    on.contextmenu={theater.release_all()}
  >
    <header><h1>"The Laughing Machine"</h1><Prompter/></header>
    <div class="house">
      <div class="theater">
        <Stage><JokeCard/></Stage>
        <Caption/>
        <Keys/>
      </div>
      <Takes/>
    </div>
    <aside>
      <JokeForm/>
      <Cast/>
      <Gauges/>
      <Sliders/>
      <Souvenirs/>
    </aside>
    <dialog.ConfirmDialog/>
    <toasts.ToastList/>
  </main>
}
