import ./panels/caption { Caption }
import ./panels/keys { Keys }
import ./rules/show { Show, Speaker }
import ./stage/stage { Stage }
import ./voice/speaker { WebSpeaker }

with Speaker = WebSpeaker {}

// Nothing on the page plays a burst but the one function that also captions it.
claim never uses Speaker.play except [Show.laugh]

view Page() {
  <main class="light" on.keydown={keys.key_down(event)} on.keyup={keys.key_up(event)}>
    <header><h1>"The Laughing Machine"</h1></header>
    <Stage/>
    <Caption/>
    <Keys/>
  </main>
}
