// The tourists. Each is drawn in centimeters, facing right, around a camera whose lens is exactly
// where the rules have it. Those on the right are flipped to face the middle.
import ../rules/camera { Camera }
import ../rules/space { Point }
import ../rules/tourists { Tourist }
import ./projection { card }

// Each is a line through the joints, which the style sheet thickens.
table limbs(tourist: Tourist) -> (Str, Str, Str) {
  :pip     => ("M-62 -9L-88 -6L-98 -30", "M-62 -9L-90 -6L-112 -18", "M-33 -16L-58 -11")
  :odile   => ("M-46 -48L-16 -44L-22 -7", "M-46 -48L-54 -7L-88 -7", "M-33 -85L-45 -54")
  :kenji   => ("M-64 -25L-30 -38L-46 -7", "M-64 -25L-38 -34L-58 -7", "M-36 -60L-61 -30")
  :marisol => ("M-76 -42L-60 -7L-98 -7", "M-76 -42L-72 -7L-106 -12", "M-41 -43L-72 -43")
}

table arm(tourist: Tourist) -> Str {
  :pip     => "M-33 -16L-21 -5L-8 -13"
  :odile   => "M-32 -86L-12 -78L-6 -96"
  :kenji   => "M-36 -60L-16 -48L-6 -66"
  :marisol => "M-41 -43L-28 -18L-8 -37"
}

pub view Person(camera: Camera, tourist: Tourist) {
  live feet = Point { ..tourist.lens(), y: 0.0 }
  live lens_y = -100.0 * tourist.height

  <g class="person {tourist.name}" transform="{card(camera, @feet)} scale({-tourist.x.sign()} 1)">
    (near_leg, far_leg, torso) = limbs(tourist)
    <ellipse class="shadow" cx="-60" rx="52" ry="6"/>
    <path class="leg far" d={far_leg}/>
    <path class="leg" d={near_leg}/>
    <path class="torso" d={torso}/>
    <g transform="translate(-20 {@lens_y - 5.0})"><Head tourist={tourist}/></g>
    <path class="arm" d={arm(tourist)}/>
    <g class="held-camera" transform="translate(0 {@lens_y})">
      <rect class="lens" x="-2" y="-4.5" width="12" height="9" rx="2"/>
      <rect class="case" x="-10" y="-7" width="14" height="14" rx="3"/>
      <circle class="skin" cx="-6" cy="7" r="4.2"/>
    </g>
  </g>
}

view Head(tourist: Tourist) {
  <circle class="skin" r="12.5"/>
  match tourist {
    :pip => {
      <path class="hair ginger" d="M-4 -6Q-3 6 -9 9Q-15 2 -12 -6z"/>
      <path class="hat" d="M-13 -4A13 12 0 0 1 13 -6L-24 0z"/>
    }
    :odile => {
      <path class="hair silver" d="M2 -8Q-2 6 -8 10A7 7 0 1 1 -13 -4z"/>
      <path class="straw" d="M-12 -7Q-13 -21 0 -21Q11 -21 11 -9L24 -8Q0 -1 -26 -2z"/>
      <path class="ribbon" d="M-12 -9L11 -11"/>
    }
    :kenji => <path class="hair" d="M14 -7Q2 -3 -3 -4Q-2 5 -9 9Q-17 -2 -9 -12Q3 -19 14 -7z"/>
    :marisol => {
      <path class="hair" d="M12 -6Q2 -6 -1 -2Q0 8 -8 11Q-18 0 -9 -12Q4 -18 12 -6z"/>
      <circle class="hair" cx="-12" cy="-15" r="8"/>
    }
  }
  <circle class="blush" cx="4" cy="5" r="2.6"/>
  <path class="eye" d="M4 -0.5q2 1.6 4 0"/>
}
