import ./art/bird
import ./art/town
import ./controls
import ./views/stage { Stage }

view Page() {
  <main
    class="game light at-dawn"
    on.keydown={controls.press(event)}
    on.keyup={controls.release(event)}
  >
    <svg class="drawings" aria-hidden="true">
      <defs><town.Drawings/><bird.Drawings/></defs>
    </svg>
    <Stage/>
  </main>
}
