// Draws the props. Each fills exactly the outline that blocks a view, and its decoration stays
// inside.
import ../rules/camera { Camera }
import ../rules/props { Prop }
import ./projection { card }

pub view Props(camera: Camera, all: [Prop], is_mirrored: Bool = false) {
  for i, prop in all.sorted_by(prop => -prop.middle.z) key i {
    <g class="prop tint-{i}" transform={card(camera, prop.middle, is_mirrored: is_mirrored)}>
      // The artwork runs from -50 to 50 each way, so this stretches it to the prop's size.
      <g transform="scale({prop.width} {prop.height})"><Artwork prop={prop}/></g>
    </g>
  }
}

// The posts, the strings and their rings on the water. They block no view, so they're drawn apart
// from the props, and a picture can put her in front of them.
pub view Supports(camera: Camera, all: [Prop], is_mirrored: Bool = false) {
  for i, prop in all key i {
    <g class="support" transform={card(camera, prop.middle, is_mirrored: is_mirrored)}>
      <Support prop={prop}/>
    </g>
  }
}

view Support(prop: Prop) {
  live ground = 100.0 * prop.middle.y
  live side = 50.0 * prop.width - 3.0
  live feet: List<F64> = if prop.kind.outline == :box { [-@side, @side] } else { [0.0] }

  for i, x in @feet key i {
    <path class={if prop.kind == :balloon { "string" } else { "post" }} d="M{x} 0V{@ground}"/>
    <ellipse class="waterline" cx={x} cy={@ground} rx="10" ry="3"/>
  }
}

view Artwork(prop: Prop) {
  match prop.kind {
    :sign => {
      <rect class="board" x="-50" y="-50" width="100" height="100"/>
      <rect class="border" x="-45" y="-43" width="90" height="86"/>
      <g class="lettering" transform="scale({prop.height / prop.width} 1)">
        <text y="-15" font-size="15">"WORLD-FAMOUS"</text>
        <text y="22" font-size="30">"PUDDLE"</text>
      </g>
    }
    :banner => {
      <rect class="cloth" x="-50" y="-50" width="100" height="100"/>
      <path class="hem" d="M-50 -38H50M-50 38H50"/>
      <g class="lettering" transform="scale({prop.height / prop.width} 1)">
        <text y="12" font-size="35">"PUDDLE FESTIVAL"</text>
      </g>
    }
    :umbrella => {
      <path class="cloth" d="M-50 50A50 100 0 0 1 50 50z"/>
      <path
        class="stripe"
        d="M-34 50A34 100 0 0 1 0 -50A12 100 0 0 0 -12 50zM34 50A34 100 0 0 0 0 -50A12 100 0 0 1 12 50z"
      />
    }
    :balloon => {
      <circle class="tinted" r="50"/>
      <path class="shine" d="M-33 -10A34 34 0 0 1 -10 -34"/>
    }
    :lantern => {
      <circle class="paper" r="50"/>
      <ellipse class="flame" rx="32" ry="42"/>
      <path
        class="ribs"
        d="M0 -50V50M0 -50A20 50 0 0 0 0 50A20 50 0 0 0 0 -50A38 50 0 0 0 0 50A38 50 0 0 0 0 -50"
      />
    }
  }
}
