# Only in the Reflection

Four tourists crouch around a famous puddle, each framing the tower and its reflection from a
different height. You're a swallow who can't hover. When a shutter clicks, be in the water and not in
the sky. There are five outings, from dawn to dusk, and each ends with an album of the pictures that
were taken.

It's a page of HTML and SVG, written in Stet. Stet's pages are experimental, and this one has only
been tried in Chromium.

    stet run --watch    # serves it at http://127.0.0.1:8080
    stet test           # some of the tests need Chromium
    stet prove
    stet release        # writes the site to site/dist

## How to play

Choose an outing and take off. She flies toward the pointer or your finger, or the way that the arrow
keys or WASD point. P or Escape pauses, and so does leaving the window.

A finger tightens on each shutter before it clicks. There are two ways to a perfect picture: pass just
above the top of a frame, or hide behind something that the reflected light passes under. The guides
mark those places with a patch in each tourist's color, and close a ring on her as the click comes.
Turn them off to fly by the viewfinders alone.

| Stars | The picture |
|-|-|
| ★★★ | All of her is in the water, and none of her is in the sky. |
| ★★☆ | Her body is in the water, though not all of her, and none of her is in the sky. |
| ★☆☆ | Only a feather is in the water, or she's in the sky as well. |
| ☆☆☆ | None of her is in the water. |

Flying lower than half a meter over the puddle ripples it for everyone, until two and a half seconds
after she climbs away. The browser remembers your best score for each outing, but not the albums.

## The rules that it keeps

**Proved,** of the code in site/src/rules:

- Each click adds exactly one picture to the album, even when clicks come together. Earlier pictures
  never change, and a round isn't over until every click has its picture.
- A picture has the position of that tourist's lens, and the bird's position, the props and the state
  of the water at the tick of the click.
- The direct view and the reflection are judged separately. A point is seen directly just when it's in
  the frame and no prop cuts the line to it. It's seen reflected just when its mirror image is in the
  frame, the light lands on calm water, and no prop cuts either leg of its path.
- A picture gets three stars just when all of her is seen reflected and none of her directly. It gets
  none if none of her is reflected, and at most one if any of her is seen directly.
- A skim ripples the water for all four tourists, nothing else does, and a rippled picture earns nothing.
- She moves at least 6 mm in each tick of 1/240 s, never jumps, and stays inside her patch of air.

**Only tested:**

- The geometry that those proofs take as given: what's in a frame, where light meets the water, where
  the puddle ends, what counts as a skim, and whether a prop cuts a line.
- The difference between one star and two, and the totals.
- That she can't linger by flying in tiny circles.
- That every outing can be flown perfectly, and that every dot in a guide's patch gives three stars.
- All that the page does: that it draws what was judged, and the controls, pausing, saving and layout.
  No test listens to the sounds.

**Simplified:**

- "All of her" means ten points: her middle, her beak, and the corners of her wings and tail.
- She flies in one upright plane, and props are flat. Their posts and strings are drawn, but are too
  thin to hide a bird, so they aren't obstructions. Nor are the tourists, who are outside each other's
  frames.
- A camera aims by sliding its frame and not by tilting, as an architect's does.

## The code

In site/src, rules/ has the geometry, the flight and the scoring, with no vars or views. art/ draws the
square through any camera, and views/ has the stage, the viewfinders and the album. game.stet has the
state and the loop.

Of Stet's own parts it uses the look, icons, dialog, tooltips and zoomable. It leaves shortcuts, since
steering needs keys that are held; tabs, since choosing an outing changes the whole scene and not a
panel; and toasts, since a picture's stars have to appear beside the bird, where the player is looking.
