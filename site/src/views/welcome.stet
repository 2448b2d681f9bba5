// The title and the instructions, which are written in the sky while she warms up.
import ../game
import ../saved

pub view Welcome() {
  <header class="welcome">
    <hgroup>
      <h1>"Only in the " <em>"Reflection"</em></h1>
      <p>
        "You're a swallow who can't hover. At each click, be "
        <b>"in the water and not in the sky."</b>
        " Don't skim the puddle!"
      </p>
      <p>"Steer with the pointer, a finger or the arrow keys."</p>
    </hgroup>
    <section>
      <h2>{game.outing.title}</h2>
      <p class="advice">{game.outing.advice}</p>
      if saved.shows_guides {
        <p>
          "Be inside a tourist's patch when they click. "
          "Her ghost shows where she'll be then, if you keep steering as you are."
        </p>
      }
    </section>
  </header>
}
