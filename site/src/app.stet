import ./art/town
import ./views/stage { Stage }

view Page() {
  <main class="game light at-dawn">
    <svg class="drawings" aria-hidden="true">
      <defs><town.Drawings/></defs>
    </svg>
    <Stage/>
  </main>
}
