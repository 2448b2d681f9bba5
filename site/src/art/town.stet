// The sky, the houses and the tower. Each is drawn once, and every picture refers to that drawing.
import random

import ../rules/camera { Camera }
import ../rules/space { Point, tower_top }
import ./projection { card }

pub const houses_z = 18.0

// The row of houses runs this many centimeters each way, which fills the widest window.
const street_reach = 6500

// Each is one SVG path for the whole street, and `walls` has one for each of three paints.
data Street { walls: [Text; 3] = ["", "", ""], roofs: Text = "", windows: Text = "" }

const street = build_street()

fn build_street() -> Street {
  var built = Street {}, rng = random.new(7), left = -street_reach, paint = 0
  while left < street_reach {
    (bays, floors) = (rng.between(2, 4), rng.between(2, 4))
    (width, height) = (30 + 60 * bays, 50 + 85 * floors + rng.below(25))
    built.walls[paint] += "M{left} 0v{-height}h{width}v{height}z"
    built.roofs += roof(left, width, height, has_gable: bays == 2)
    built.windows += windows(left, bays, floors)
    left += width
    paint = (paint + rng.between(1, 2)) % 3
  }

  built
}

fn roof(left: Int, width: Int, height: Int, has_gable: Bool = false) -> Text {
  if has_gable {
    return "M{left - 6} {-height}l{width / 2 + 6} -70l{width / 2 + 6} 70z"
  }

  "M{left - 6} {-height}l30 -48h24v-24h18v24h{width - 90}l30 48z"
}

fn windows(left: Int, bays: Int, floors: Int) -> Text {
  var path = ""
  for bay in 0..bays {
    x = left + 45 + 60 * bay
    path += "M{x - 19} 0v-58a19 19 0 0 1 38 0v58z"
    for floor in 1..floors { path += "M{x - 11} {-35 - 85 * floor}v-40h22v40z" }
  }

  path
}

// The clouds share paths, since Chromium makes a layer of each translucent shape that has a
// transform.
const low_clouds = cloud(-3900, -1650, 11)
  + cloud(-1700, -1950, 7)
  + cloud(1300, -1550, 8)
  + cloud(3500, -1850, 12)
  + cloud(-3200, -3300, 17)
  + cloud(1900, -4000, 20)

const high_clouds = cloud(-3700, -5600, 22) + cloud(500, -6900, 28) + cloud(-3300, -8700, 32)

// It's about a hundred times as wide as `size`.
fn cloud(left: Int, base: Int, size: Int) -> Text {
  puffs = [(13, 19, -11), (21, 39, -7), (15, 24, 7), (12, 22, 11)]
  arcs = puffs.map(
    ((
      radius,
      across,
      down,
    )) => "a{radius * size} {radius * size} 0 0 1 {across * size} {down * size}"
  )
  "M{left} {base}{arcs.join("")}z"
}

pub view Sky(camera: Camera, is_mirrored: Bool = false) {
  <use href="#sky" transform={card(camera, Point { z: 80.0 }, is_mirrored: is_mirrored)}/>
}

pub view Buildings(camera: Camera, is_mirrored: Bool = false) {
  <use href="#houses" transform={card(camera, Point { z: houses_z }, is_mirrored: is_mirrored)}/>
  <use href="#tower" transform={card(camera, Point { z: tower_top.z }, is_mirrored: is_mirrored)}/>
}

pub view Drawings() {
  <SkyDrawing/>
  <g id="houses">
    for i, walls in street.walls key i { <path class="wall paint-{i}" d={walls}/> }
    <path class="roof" d={street.roofs}/>
    <path class="window" d={street.windows}/>
  </g>
  <TowerDrawing/>
}

view SkyDrawing() {
  <linearGradient id="daylight" gradientUnits="userSpaceOnUse" x1="0" y1="0" x2="0" y2="-10000">
    <stop offset="0.06" class="sky-low"/>
    <stop offset="0.18" class="sky-middle"/>
    <stop offset="0.52" class="sky-high"/>
    <stop offset="1" class="zenith"/>
  </linearGradient>
  <g id="sky">
    <rect x="-30000" y="-30000" width="60000" height="30000" fill="url(#daylight)"/>
    <g class="sun">
      <circle r="520" fill-opacity="0.18"/>
      <circle r="370" fill-opacity="0.28"/>
      <circle r="240"/>
    </g>
    <path class="clouds" d={low_clouds}/>
    <path class="clouds high" d={high_clouds}/>
    <path
      class="hills"
      d="M-30000 0L-16000 -600Q-12000 -1200 -8000 -650Q-5000 -1100 -2600 -680Q-1200 -950 400 -620Q3500 -1200 7000 -650Q11000 -1100 16000 -700L30000 0z"
    />
  </g>
}

view TowerDrawing() {
  <g id="tower">
    <path class="brick" d="M-82 -90V-590H82V-90z"/>
    <path class="groove" d="M-58 -110V-400h22V-110zM-11 -110V-400h22V-110zM36 -110V-400h22V-110z"/>
    <path class="stone" d="M-112 0v-18h16V-100H96V-18h16V0zM-90 -418v-12H90v12z"/>
    <path class="stone" d="M-98 -578v-18h22V-700h-16v-18H92v18H76V-596h22v18z"/>
    <path class="opening" d="M-26 0v-50a26 26 0 0 1 52 0V0z"/>
    for x in [-60, -16, 28] {
      <path class="opening" d="M{x} -606v-58a16 16 0 0 1 32 0v58z"/>
    }
    <path class="copper" d="M-80 -718Q-34 -770 0 -905Q34 -770 80 -718z"/>
    <path
      class="shade"
      d="M0 -905Q34 -770 80 -718H92v18H76V-596h22v18H82V-100H96V-18h16V0H50V-718Q20 -790 0 -905z"
    />
    <circle class="dial" cy="-504" r="50"/>
    <path class="hands" d="M0 -540V-504L22 -490"/>
    <path class="gilt" d="M-3 -900V-950h6l34 10l-34 10V-900zM0 -893a10 10 0 1 1 0.1 0z"/>
  </g>
}
