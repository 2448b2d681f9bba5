// The back of a tourist's camera, which shows the picture that they would get now.
import ../art/picture { Picture }
import ../game
import ../rules/tourists { Tourist }
import ../words

pub view Viewfinder(tourist: Tourist) {
  live photo = game.round.viewfinder(tourist)

  <figure
    class="viewfinder {tourist.name}"
    class.perfect={@photo.grade() == :only_in_the_reflection}
  >
    <div class="body">
      <p class="owner">
        <b>{tourist.title}</b> <span>"{(tourist.height * 100.0).to_fixed(0)} cm"</span>
      </p>
      <div class="screen"><Picture photo={@photo}/></div>
      <p class="verdict">{words.verdict(@photo)}</p>
    </div>
  </figure>
}
