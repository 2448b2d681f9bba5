import random
import test_tabs { BrowserTab, css, open_tab, wait }

import ../helpers { coincide, move_pointer, moved, numbers_in, path_of, take_off, transforms }
import ../rules/camera { Pixel }
import ../rules/flying { fly, pushing, tick_after }
import ../rules/outings { Outing }
import ../rules/photo { Photo }
import ../rules/props { Prop }
import ../rules/round { Round }
import ../rules/tourists { Tourist }
import ../views/spectator { spectator }

with test_tabs

// Points that are close together all along a path. Hers have only the absolute commands M and Q.
fn along(path: Str) -> List<Pixel> {
  strokes = path.split('Q').list().map(stroke => numbers_in(stroke))
  var points = List<Pixel>()
  for i in 1..strokes.size {
    (before, stroke) = (strokes[i - 1], strokes[i])
    for step in 0..=40 {
      (gone, left) = (F64(step) / 40.0, 1.0 - F64(step) / 40.0)
      [x, y] = [0, 1].map(axis => {
        (start, end) = (before[before.size - 2 + axis], stroke[stroke.size - 2 + axis])
        left * left * start + 2.0 * left * gone * stroke[axis] + gone * gone * end
      }) else panic("a point has two coordinates")

      points.push(Pixel { x, y })
    }
  }

  points
}

// An upright strip in her own plane, from the ground to well above her.
fn strip(left: F64, right: F64) -> Prop {
  Prop {
    kind: :sign,
    middle: Point { x: (left + right) / 2.0, y: 3.0 },
    width: right - left,
    height: 6.0,
  }
}

test "any 3 cm of her that's drawn counts, whether it alone shows or it alone is hidden" {
  tab = open_tab("/")
  var rng = random.new(2)
  for part in ["#wings", "#body"] {
    for drawn in along(path_of(tab, "{part} > :first-child")) {
      // Here Kenji has all of her in both views, until something is put in the way.
      bird = Pose {
        position: Point { x: 1.0, y: 2.0 },
        angle: 7.0 * rng.float(),
        spread: 0.6 + 0.4 * rng.float(),
      }

      open = Photo { tourist: :kenji, framing: :wide, props: [], bird, is_rippled: false }
      out = drawn.y * (if part == "#wings" { bird.spread } else { 1.0 })
      for side in [-1.0, 1.0] {
        x = 1.0 + (drawn.x * bird.angle.cos() - side * out * bird.angle.sin()) / 100.0
        slit = Photo { ..open, props: [strip(-1.0, x - 0.015), strip(x + 0.015, 3.0)] }
        expect slit.sky() is :partly(_) and slit.water() is :partly(_)
        bar = Photo { ..open, props: [strip(x - 0.015, x + 0.015)] }
        expect bar.sky() is :partly(_) and bar.water() is :partly(_)
      }
    }
  }
}

// Points all along the outline that the page draws for one bird.
fn drawn_outline(tab: BrowserTab, bird: Str) -> List<Pixel> {
  var outline = List<Pixel>()
  for part in ["#wings", "#body"] {
    for side in 1..=2 {
      half = "{part} > :nth-child({side})"
      placing = transforms(tab, [bird, "{bird} > [href='{part}']", part, half])
      outline.append(along(path_of(tab, half)).map(point => moved(point, by: placing)))
    }
  }

  outline
}

// Her middle comes first among her landmarks, and isn't on her outline.
fn expect_drawn_through(tab: BrowserTab, bird: Str, viewer: Camera, landmarks: [Point]) {
  drawn = drawn_outline(tab, bird)
  for landmark in landmarks[1..] {
    judged = viewer.project(landmark)
    expect drawn.any(point => coincide(point, judged))
  }
}

test "she and her mirror image are drawn through the points that she's judged by" {
  // She's caught at the start of a climb, looping back, and in a dive.
  (keys, x, y, tenths) = each(
    (["up", "right"], 1.0, 1.0, 3),
    (["up", "left"], -1.0, 1.0, 8),
    (["down", "right"], 1.0, -1.0, 2),
  )

  tab = take_off(outing: "Lanterns", frame_rate: 10)
  for key in keys { tab.key_down(key) }
  wait(100ms * tenths)

  var round = Round(Outing.dusk.plan())
  fly(edit round, until: tick_after(tenths), steering: pushing(x, y))
  landmarks = round.instant.swallow.pose().landmarks()
  mirrored = landmarks.map(landmark => landmark.mirrored())

  expect_drawn_through(tab, ".action > .bird", spectator, landmarks)
  expect_drawn_through(tab, ".action > g > .bird", spectator, landmarks)
  expect_drawn_through(tab, ".action .mirrored-bird", spectator, mirrored)
  for tourist in Tourist.all {
    viewer = round.viewfinder(tourist).camera()
    expect_drawn_through(tab, ".viewfinder.{tourist.name} .bird", viewer, landmarks)
    expect_drawn_through(tab, ".viewfinder.{tourist.name} .mirrored-bird", viewer, mirrored)
  }
}

test "her wings and her tail are painted, and the air between them isn't" {
  // She sets off from (-5, 2), with her wings wide open.
  tab = take_off()
  for side in [-1.0, 1.0] {
    for (forward, out, is_painted) in [
      (0.01, 0.15, true), (-0.13, 0.02, true), (-0.13, 0.13, false),
    ] {
      move_pointer(tab, -5.0 + forward, 2.0 + side * out)
      expect (tab.count(css(".bird:hover")) == 1) == is_painted
    }
  }
}
