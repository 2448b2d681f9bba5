// One picture from the album, enlarged, beside a wider view that shows what its frame left out.
import extra/zoomable { Zoomable }

import ../art/picture { Picture, Scene }
import ../rules/camera { Pixel, photo_height, photo_width }
import ../rules/photo { Photo }
import ../rules/pose
import ../rules/timing { Miss, Shot }
import ../words
import ./dialogs { Dialog }
import ./stars { Stars }

const margin = 50.0

pub view CloseUp(shots: [Shot], first: Size, on.practice: Shot, on.close) {
  var shown = first
  live photo = shots[@shown].photo

  <Dialog class="close-up" aria-label="{@photo.tourist.title}'s picture" on.close={on.close()}>
    <div class="enlargement">
      <Zoomable label="The pictures" index={@shown} count={shots.size} on.swipe={@shown = value}>
        <Picture photo={@photo}/>
      </Zoomable>
    </div>
    <Notes photo={@photo} miss={shots[@shown].miss}/>
    <div class="row choices">
      <button on.click={on.close()}>"Back to the album"</button>
      <button class="primary" on.click={on.practice(shots[@shown])}>"Practice this shot"</button>
    </div>
  </Dialog>
}

view Notes(photo: Photo, miss: Miss?) {
  <h2>{words.verdict(photo)} " " <Stars count={photo.stars()}/></h2>
  <p class="why">
    {words.explanation(photo)}
    if miss is some(found) { " " <b class="miss">{words.early_or_late(found)}</b> }
  </p>
  <WiderView photo={photo}/>
  <p class="facts">
    "The same instant, without the frame. "
    "{photo.tourist.title}'s lens was {photo.tourist.height.to_fixed(2)} m above the water, "
    "and the swallow was {photo.bird.position.y.to_fixed(2)} m up."
  </p>
}

// The smallest square that takes in the frame, the bird and her reflection, with a margin.
fn view_box(bird: Pixel, reflection: Pixel) -> Text {
  (left, right) = (min(0.0, bird.x), max(photo_width, bird.x))
  (top, bottom) = (min(0.0, bird.y), max(photo_height, reflection.y))
  side = max(right - left, bottom - top) + 2.0 * margin
  "{(left + right - side) / 2.0} {(top + bottom - side) / 2.0} {side} {side}"
}

view WiderView(photo: Photo) {
  live bird = photo.camera().project(photo.bird.position)
  live reflection = photo.camera().project(photo.bird.position.mirrored())
  live radius = 1.5 * pose.radius * photo.camera().scale_at(photo.bird.position.z)

  <svg class="wider" viewBox={view_box(@bird, @reflection)} role="img" aria-label="A wider view">
    <Scene photo={photo}/>
    <path class="veil" d="M-2000 -2000H2000V2000H-2000zM0 0H{photo_width}V{photo_height}H0z"/>
    <rect class="frame" width={photo_width} height={photo_height}/>
    <circle class="mark of-bird" cx={@bird.x} cy={@bird.y} r={@radius}/>
    if not photo.is_rippled {
      <circle class="mark of-reflection" cx={@reflection.x} cy={@reflection.y} r={@radius}/>
    }
  </svg>
}
