import widgets/toasts
import ./panels/caption { Caption }
import ./panels/cast { Cast }
import ./panels/comedian { JokeCard, JokeForm }
import ./panels/gauges { Gauges }
import ./panels/keys { Keys }
import ./panels/prompter { Prompter }
import ./panels/sliders { Sliders }
import ./panels/souvenirs { Souvenirs }
import ./rules/show { Show, Speaker }
import ./stage/stage { Stage }
import ./voice/speaker { WebSpeaker }

with Speaker = WebSpeaker {}

// Nothing on the page plays a burst but the one function that also captions it.
claim never uses Speaker.play except [Show.laugh]

fn key_down(event: KeyEvent) {
  keys.key_down(event)
  sliders.key_down(event)
}

view Page() {
  <main class="light" on.keydown={key_down(event)} on.keyup={keys.key_up(event)}>
    <header><h1>"The Laughing Machine"</h1><Prompter/></header>
    <div class="theater">
      <Stage><JokeCard/></Stage>
      <Caption/>
      <Keys/>
    </div>
    <aside>
      <JokeForm/>
      <Cast/>
      <Gauges/>
      <Sliders/>
      <Souvenirs/>
    </aside>
    <toasts.ToastList/>
  </main>
}
