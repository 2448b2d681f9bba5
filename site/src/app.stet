import ./art/bird
import ./art/picture
import ./art/town
import ./controls
import ./game
import ./rules/tourists { Tourist }
import ./views/bar { Bar }
import ./views/stage { Stage }
import ./views/viewfinder { Viewfinder }

view Page() {
  <main
    class="game light at-{game.outing.name}"
    on.keydown={controls.press(event)}
    on.keyup={controls.release(event)}
  >
    <svg class="drawings" aria-hidden="true">
      <defs><town.Drawings/><bird.Drawings/><picture.Drawings/></defs>
    </svg>
    <Stage/>
    for tourist in Tourist.all { <Viewfinder tourist={tourist}/> }
    <Bar/>
  </main>
}
