// The back of a tourist's camera, which shows the picture that they would get now.
import ../art/picture { Picture }
import ../game
import ../rules/tourists { Tourist }
import ../words
import ./shutter { Shutter }

pub view Viewfinder(tourist: Tourist) {
  live photo = game.round.viewfinder(tourist)
  live taken = game.round.album.count(picture => picture.tourist == tourist)

  <figure
    class="viewfinder {tourist.name}"
    class.next={game.next_up.has(tourist)}
    class.perfect={@photo.grade() == :only_in_the_reflection}
  >
    <Shutter tourist={tourist}/>
    <div class="body">
      <p class="owner">
        <b>{tourist.title}</b> <span>"{(tourist.height * 100.0).to_fixed(0)} cm"</span>
      </p>
      <div class="screen">
        <Picture photo={@photo}/>
        // Each click makes a new flash, which fades by itself.
        if @taken > 0 { <div class="flash" key={@taken}></div> }
      </div>
      <p class="verdict">{words.verdict(@photo)}</p>
    </div>
  </figure>
}
