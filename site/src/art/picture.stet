// A photograph, drawn through its own camera. Viewfinders and the album both use this.
import ../rules/camera { photo_height, photo_width }
import ../rules/photo { Photo }
import ../rules/tourists { Framing, Tourist }
import ../words
import ./bird { Bird }
import ./ground { Ground, all_but_water }
import ./props { Props, Supports }
import ./town { Buildings, Sky }

pub view Picture(photo: Photo) {
  <svg
    class="picture"
    viewBox="0 0 {photo_width} {photo_height}"
    role="img"
    aria-label="{photo.tourist.title}'s view: {words.verdict(photo)}"
  >
    <Scene photo={photo}/>
  </svg>
}

// The reflection is drawn first, and shows through the hole in the ground. Then come the real
// things, from the farthest to the nearest. But a post mustn't cover her, so it's drawn in two
// parts: under her reflection where it crosses the water, and over the ground everywhere else.
pub view Scene(photo: Photo) {
  live viewer = photo.camera()

  <g class.rippled={photo.is_rippled}>
    <Sky camera={@viewer} is_mirrored={true}/>
    <Buildings camera={@viewer} is_mirrored={true}/>
    <Supports camera={@viewer} all={photo.props} is_mirrored={true}/>
    // Ripples leave a trace of something as large as the tower, but nothing of a swallow.
    if not photo.is_rippled {
      <Supports camera={@viewer} all={photo.props}/>
      <Bird camera={@viewer} pose={photo.bird} is_mirrored={true}/>
    }
    <Props camera={@viewer} all={photo.props} is_mirrored={true}/>
  </g>
  <Sky camera={@viewer}/>
  <Ground camera={@viewer}/>
  <Buildings camera={@viewer}/>
  if photo.is_rippled {
    <Supports camera={@viewer} all={photo.props}/>
  } else {
    <g clip-path="url(#dry-{Int(photo.tourist)}-{Int(photo.framing)})">
      <Supports camera={@viewer} all={photo.props}/>
    </g>
  }
  <Bird camera={@viewer} pose={photo.bird}/>
  <Props camera={@viewer} all={photo.props}/>
}

pub view Drawings() {
  <filter id="ripples" filterUnits="userSpaceOnUse" x="-700" y="50" width="1600" height="700">
    <feTurbulence type="fractalNoise" baseFrequency="0.012 0.22" numOctaves="1" seed="4"/>
    <feDisplacementMap in="SourceGraphic" scale="46" xChannelSelector="R" yChannelSelector="G"/>
  </filter>
  for tourist in Tourist.all {
    for framing in Framing.all {
      <clipPath id="dry-{Int(tourist)}-{Int(framing)}">
        <path clip-rule="evenodd" d={all_but_water(tourist.camera(framing))}/>
      </clipPath>
    }
  }
}
