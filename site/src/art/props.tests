import math { tau }
import test_tabs { BrowserTab, css, open_tab, wait }

import ../helpers { coincide, moved, take_off, transforms }
import ../rules/camera { Pixel }
import ../rules/outings { Outing }
import ../rules/props { Kind }
import ../rules/space { Point }
import ../rules/tourists { Tourist }
import ../views/spectator { spectator }

with test_tabs

// Two corners of each prop's artwork have to land on those of the prop, with the farthest drawn
// first.
fn expect_placed(tab: BrowserTab, layer: Str, viewer: Camera, all: [Prop], in_water: Bool = false) {
  expect tab.count(css("{layer} > .prop")) == all.size
  for i, prop in all.sorted_by(prop => -prop.middle.z) {
    drawing = "{layer} > .prop.tint-{i}"
    placing = transforms(tab, [drawing, "{drawing} > g"])
    for side in [-0.5, 0.5] {
      corner = prop.middle + Point { x: prop.width, y: prop.height } * side
      drawn = moved(Pixel { x: 100.0 * side, y: -100.0 * side }, by: placing)
      expect coincide(drawn, viewer.project(if in_water { corner.mirrored() } else { corner }))
    }
  }
}

test "every prop is drawn where it stands and again in the water, from every point of view" {
  outing = each(Outing.morning, Outing.noon, Outing.evening, Outing.dusk)
  plan = outing.plan()
  tab = take_off(outing: outing.title)
  expect_placed(tab, ".action", spectator, plan.props)
  expect_placed(tab, ".stage > svg:not(.action) > g", spectator, plan.props, in_water: true)
  for tourist in Tourist.all {
    viewer = tourist.camera(plan.framing(tourist))
    picture = ".viewfinder.{tourist.name} .picture"
    expect_placed(tab, picture, viewer, plan.props)
    expect_placed(tab, "{picture} > g:first-child", viewer, plan.props, in_water: true)
  }
}

// The last place that the rules have the prop cover, on the way out from its middle.
fn edge_of(prop: Prop, angle: F64) -> Point {
  step = Point { x: angle.cos() * prop.width, y: angle.sin() * prop.height } / 1000.0
  var edge = prop.middle
  while prop.covers(edge.x + step.x, edge.y + step.y) { edge = edge + step }
  edge
}

// Chromium says which shape is under the pointer, and a shape with no paint doesn't count.
fn shows_artwork_at(tab: BrowserTab, point: Point) -> Bool {
  pixel = spectator.project(point)
  tab.point_at(css(".action"), pixel.x, pixel.y)
  tab.count(css(".prop > g:hover")) == 1
}

test "each kind of prop is painted just up to the outline that blocks a view" {
  set_time_limit(120s)
  tab = open_tab("/")
  tab.set_frame_rate(10)
  tab.click("Guides")
  var tried = Set<Kind>()
  for outing in Outing.all {
    // The stage draws her over the props, so she climbs out of the way first.
    tab.click(outing.title)
    tab.key_down("up")
    wait(1s)
    tab.key_up("up")
    for prop in outing.plan().props {
      if tried.has(prop.kind) { continue }
      tried.add(prop.kind)
      for eighth in 0..8 {
        edge = edge_of(prop, tau * F64(eighth) / 8.0)
        expect shows_artwork_at(tab, prop.middle.toward(edge, 0.96))
        expect not shows_artwork_at(tab, prop.middle.toward(edge, 1.04))
      }
    }
  }

  expect tried.size == Kind.all.size
}
