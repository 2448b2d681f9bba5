// The title and the instructions, which are written in the sky while she warms up.
import ../game
import ../saved

pub view Welcome() {
  <header class="welcome">
    <hgroup>
      <h1>"Only in the " <em>"Reflection"</em></h1>
      <p>
        "You're a swallow who can't hover. At each click, be "
        <b>"in the water and not in the sky."</b>
        " Don't skim the puddle!"
      </p>
    </hgroup>
    <section>
      <h2>{game.outing.title}</h2>
      <p class="advice">{game.outing.advice}</p>
      <p>
        "Steer with the pointer, a finger or the arrow keys."
        if saved.shows_guides { " Be inside a tourist's patch when they click." }
      </p>
    </section>
  </header>
}
