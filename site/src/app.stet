import widgets/tooltips

import ./art/bird
import ./art/picture
import ./art/town
import ./game
import ./input
import ./rules/round { Round }
import ./rules/tourists { Tourist }
import ./saved
import ./sound
import ./speaker { Speaker, WebAudio }
import ./views/album { Album }
import ./views/bar { Bar }
import ./views/comparison { Comparison }
import ./views/paused { Paused }
import ./views/stage { Stage }
import ./views/viewfinder { Viewfinder }
import ./views/welcome { Welcome }

with Speaker = WebAudio {}

// Whatever handler or task does it, a score is saved only once a round has been found to be over,
// and is a round's total. That it's the round that was just flown is left to the tests.
claim before saved.record(_, stars) {
  Round.is_over returned true and (any Round.stars returned earned { stars == earned })
}

// A practice never saves a score. That it leaves the last album alone is left to the tests.
claim before game.finish() { game.practice is none }
claim never uses saved.record except [game.finish]

// Only the game's loop moves a round on.
claim never uses Round.advance except [game.fly]

// Every sound goes by way of the one function that minds the Sound button.
claim never uses Speaker.play except [sound.tone]

view Page() {
  // Every picture shares one drawing of the sky, so the whole page takes an open album's light.
  live lit_as = game.open_album?.outing else game.staged

  <main
    class="game light at-{@lit_as.name}"
    on.mount={input.listen_for_escape_and_p()}
    on.keydown={input.press(event)}
    on.keyup={input.release(event)}
  >
    <svg class="drawings" aria-hidden="true">
      <defs><town.Drawings/><bird.Drawings/><picture.Drawings/></defs>
    </svg>
    <Stage/>
    if game.is_warming_up { <Welcome/> }
    for tourist in Tourist.all { <Viewfinder tourist={tourist}/> }
    <Bar/>
    <tooltips.Tooltips/>
    if game.screen is :paused(_, _) { <Paused/> }
    if game.open_album is some(finished) { <Album finished={finished}/> }
    if game.screen is :comparison(practice, retakes) {
      <Comparison originals={practice.originals} retakes={retakes}/>
    }
  </main>
}
