# Only in the Reflection

Four tourists crouch around a famous puddle, each framing the tower and its reflection from a
different height. You're a swallow who can't hover. When a shutter clicks, be in the water and not in
the sky. There are five outings, from dawn to dusk, and each ends with an album of the pictures that
were taken.

It's a page of HTML and SVG, written in Stet. Stet's pages are experimental, and this one has only
been tried in Chromium.

    stet run --watch    # serves it at http://127.0.0.1:8080
    stet test --scripts # some of the tests need Chromium, and one needs Python
    stet prove
    stet release        # writes the site to site/dist

## How to play

Choose an outing and take off. She flies toward the pointer or your finger, or the way that the arrow
keys or WASD point. P or Escape pauses at the first press, wherever the mouse and the focus are, and so
does leaving the window. A key that's still held at a take-off, or when a pause ends, steers at once,
but leaving the window lets go of them all. At those times the pointer is ignored until it moves.

A touch on Pause pauses at once, even while another finger is steering. Only its four buttons and Escape
end a pause. A click or a tap outside its box does nothing, and leaves the keyboard's focus where it
was. Nor does a finger that was down already do anything in the pause, whether it slides or lifts.

A finger tightens on each shutter before it clicks. There are two ways to a perfect picture: pass just
above the top of a frame, or hide behind something that the reflected light passes under. The guides
mark those places with a patch in each tourist's color and with their name, and close a ring on her as
the click comes. When two click together, the place that serves both stands out with both names, and
the places that serve only one fade. Turn the guides off to fly by the viewfinders alone. With Sound
on, a beep comes one second before each click, and another half a second before. With it off, nothing
plays.

| Stars | The picture |
|-|-|
| ★★★ | All of her is in the water, and none of her is in the sky. |
| ★★☆ | Her body is in the water, though not all of her, and none of her is in the sky. |
| ★☆☆ | Only a feather is in the water, or she's in the sky as well. |
| ☆☆☆ | None of her is in the water. |

When she's in the water and partly in the sky, the picture's words go by the share of the points that
she's judged by that are in the sky. It's "a little" of her below a third, "most" above two thirds, and
otherwise "about half".

Flying lower than half a meter over the puddle ripples it for everyone, until two and a half seconds
after she climbs away. She only skims if you steer her down. She pulls out of any other dive, such as
when you turn her back while she's high and let go halfway round.

A side of the square turns her back in a loop, upward unless she's too high or already diving, and
leaves her flying level. Steering away from it, straight up, or down by 30 degrees or more takes her
out of the loop. At the top of her air she levels off, and at the bottom too.

Once a round has finished, the square offers "Last album". That reopens the album as it was, with its
own outing's title, light and buttons, whichever outing is now chosen. Closing it leaves that choice
alone, and it changes no score. Only finishing another round replaces it. The browser remembers your
best score for each outing, but a reload loses the album. At 1366 by 768 every album shows whole, and
wherever one scrolls, it says that there's more.

### The ghost

With the guides on, the stage shows a ghost of her for the last two seconds before each click, with a
faint path to it. It's where she'll be at the click, facing as she will, if the steering stays as it is,
and it follows new steering at once. A pause drops the pointer, so the ghost does too. It shows the
stars that the picture would earn, by name for a pair, and gets a gold disc when all are three. It says
"Ripples" if the water will be rippled, even by a skim that's still to come. It's never in a viewfinder
or a picture. The guides also draw a line over the puddle, below which she skims.

A patch's name is drawn over the ghost. The ghost's words go above it, below it or beside it, wherever
they're nearest and clear of the names that show. While there's a ghost, the last picture's words give
way if they'd cover its words or the next click's names. She herself is drawn over both as she passes.

### Early or late

A picture with fewer than three stars says "She was 0.2 s early." or "She was 0.2 s late." if that
tourist would have had three stars within a second of the click, in the flight as it was really flown.
The nearest such tick counts, or the earlier on a tie, and the time is rounded up to a tenth. The
closer look gives this beside the explanation, and the album in its place, with the guides on or off.

### Practice

Every closer look offers "Practice this shot". That returns to the album's outing three seconds before
the click, with her and the water as they were, and everything holds still until you choose "Go". Keys
and the pointer then behave as at a take-off. Only that click comes, or both of a pair, and the bar says
"Practice" in place of the total. A second and a half after the click, each new picture is shown beside
its original. "Try again" returns to the held start, and "Back to the album" or Escape to the album.

In a practice's pause, "Start over" returns to the held start, and "Back to the square" leaves. You can
pause before "Go" too, and she's still held afterward. Leaving the window needn't pause her then, and
doesn't. A practice changes no album, no best score and no "Your best yet", nor which outing is chosen.

The buttons of a closer look and of a practice show without scrolling at 844 by 390, 390 by 800 and
1366 by 768.

### Going back

Every pause, in a round or a practice, offers "Back two seconds". That takes her, her trail, the water
and the countdown back to how they were two seconds earlier. It stops short at the take-off, at the
start of a practice, or at the last click, since a picture that's been taken stays. The pause says so
when a click is in the way.

The pause closes, and she's held until "Go", just as in a practice. You can pause while she's held and
go back again, as often as you like, with the guides on or off. In a round, "Start over" still begins at
once. Fingers, beeps and the ghost follow the countdown. No picture's words show on the stage while
she's held, though the bar still has its stars.

The stretch that you gave up is forgotten, so early or late and "Practice this shot" go by what you flew
in its place. The round still shows its total, and can set a best score. The pause's four buttons show
without scrolling at the same three sizes.

## The rules that it keeps

The game moves in ticks of 1/240 s.

**Proved,** of the code in site/src/rules and site/src/words.stet. The geometry under these rules, and
what the page gives them and draws of them, are only tested, as listed further down.

- Each click adds exactly one picture to the album, even when clicks come together. Earlier pictures
  never change. A round is over just when a second and a half has passed since its last click, so
  every click has its picture.
- A picture has the position of that tourist's lens, and the wide or close frame that the outing gives
  them. It has the bird's position, angle and wings, the props and the state of the water at the tick
  of the click.
- The direct view and the reflection are judged separately. A point is seen directly just when it's in
  the frame and no prop cuts the line to it. It's seen reflected just when its mirror image is in the
  frame, the light lands on calm water, and no prop cuts either leg of its path.
- Reflected light leaves the water at the slope at which it arrives, for any point in the square that
  isn't below the ground. A prop never hides what's in front of it.
- A picture gets the stars that the table above gives it. The score goes up by just what each new
  picture earns, and is never more than three for each click.
- A picture's explanation says that she showed in the sky as well just when some of her is in each view.
  It says a little, about half, most or all of her by the share of her points that are in the sky. The
  other explanations, and verdicts such as "Seen twice", are only tested.
- She skims just when she's lower than half a meter over the puddle. That ripples the water for all
  four tourists until two and a half seconds later, nothing else does, and a rippled picture earns
  nothing.
- In each tick she moves the way that she faces. She goes at least 6 mm, and no more than 25 mm across
  or up, so she neither hovers nor jumps. She never flies past a side, the top or the bottom of her air.
- She only skims if she's steered down. That's proved from the take-off until the first time that she is,
  however briefly, and a pointer that's below her counts. That she pulls out of other dives after that
  isn't proved.
- However long a frame stalls, it counts for at most 25 ticks, which is about a tenth of a second. At
  ten frames a second or more, no time is lost or gained.
- The tourists who are named as next are just those whose click comes soonest.
- There's a ghost just for the last two seconds before each click, and it never lies, even after going
  back. If the steering stays as it is, the round takes exactly the pictures that the ghost foresaw,
  with the same stars.
- The record of a flight gives back her and the water as they were at each tick.
- Early or late picks the nearest chance of three stars within a second of the click, and the earlier
  on a tie. It says neither just when there was no chance, or the click itself was one. Finding which
  moments were chances, and so whether "early" and "late" are the right way round, is only tested.
- A practice starts three seconds before its click, with her and the water as they were recorded, the
  same props and frames, and only that click or pair. Steered as the round was, tick for tick, it gives
  the very same pictures.
- Going back takes a round two seconds back, and stops short only at the take-off, the start of a
  practice or the last click. She and the water are just as they were then, so steered as before she
  flies as before. No picture is lost or changed, and no click comes twice. The record forgets the
  stretch that was given up, and nothing else.

**Proved,** of the page as a whole, though Stet's claims about pages are experimental:

- Only the game's loop moves a round on.
- A score is saved only once a round is over, and it's a round's total. That it's the round that was
  just flown, and that a worse score never replaces a better, is only tested.
- A practice never saves a score. That it leaves the last album alone is only tested.
- No sound is started while Sound is off.

**Only tested:**

- The geometry that those proofs take as given: what's in a frame, where her outline and its mirror
  image are, where the puddle ends, and whether a prop cuts a line. The stars are compared with a
  second way of judging, in rules/photo.tests, over 80,000 pictures from the outings and more with
  props placed at random. So is how much of her is in the sky, in those from the outings.
- That her angle is the way that she faces, and that her wings stay between 60% and fully open.
- That she turns as she's steered, and can't linger by flying in tiny circles.
- That a side loops her back to level flight, and that a player who steers her down does skim. That
  from level flight at 1 m or higher she never skims while the pointer rests beyond a side, at 2.5 m
  or higher.
- That every outing can be flown perfectly, and that every dot in a guide's patch gives three stars, to
  both tourists if it's shared.
- That the page gives the rules the right things: the outing's plan, the player's steering, the time
  between frames, and the outing to save a score under. That the ghost gets the same steering as she
  does, and a practice the flight and the click of the picture that's open.
- That the ghost, its path and its stars are drawn as they were foreseen, on the stage alone and only
  with the guides on. That the line over the puddle is where she starts to skim.
- That each early or late goes with its own picture, and is rounded up to a tenth.
- That a practice is held until "Go", has her trail and the rings as they were, shows each new picture
  beside its original, and leaves the chosen outing alone.
- That going back is given the round's own flight, brings back her trail and the rings, and holds her
  until "Go". That no ghost shows while she's held, where it could follow a pointer that "Go" then drops.
- That Escape and P pause at the first press with the mouse or the focus on any of the bar's tools, and a
  touch on Pause with another finger down. That only a button or Escape then ends the pause, and that no
  picture is taken meanwhile.
- That a patch's name is drawn over the ghost. That no name or picture's words cover the ghost's words or
  the next click's names, and that no picture's words cover her while she's held. Chromium measures them
  at the three sizes, with random steering. The room that's left for words is an estimate, which an
  unusually wide font could outgrow.
- That the page draws what was judged. Her outline and its mirror image run through the points that
  she's judged by, and any 3 cm of her that's drawn is judged. The props, the tower and the water's
  edge are where the rules have them, and only a prop covers her, never its post. Chromium is asked
  which shape is on top, round the outline of each kind of prop, at her middle in one album's
  pictures, and across her reflection in two that have her behind a post.
- That she stands out from the sky and from the water in each outing's light. That the first screen's
  patches do too, and a shared patch. test/colors.py reads the pixels of one viewfinder and the stage.
- That a reopened album has the pictures that were taken, with its own outing's light and buttons.
- That the beeps and the shutter's sound come on time. The tests listen in the speaker's place.
- The seconds that a finger counts down, and the controls, pausing, saving and layout.

**Not checked:** no test looks at any other colors, such as the ghost's, or hears what the browser makes
of a note.

**Simplified:**

- "All of her" means her middle, and points all round her outline that are at most 3 cm apart. That's
  a pixel or two of a picture.
- She flies in one upright plane, and props are flat. Their posts and strings aren't obstructions, so
  pictures and viewfinders draw them, and their rings on the water, behind her and her reflection. The
  tourists aren't obstructions either, and are outside each other's frames.
- A camera aims by sliding its frame and not by tilting, as an architect's does.

**Limits:**

- The very rim of a patch isn't safe. Its dots are, but it's painted 8 cm beyond them, so with her
  middle on the paint, up to about 4% of pictures aren't perfect.
- A round counts only once its album opens, even if every picture has been taken.
- The briefest tap of Down counts as steering her down until she has pulled out.
- P goes by its letter, so some keyboard layouts have only Escape.
- No button but Pause works while another finger is down.
- At 844 by 390, a double click on "Take off" turns the guides off, or on, since the second click lands
  on Guides.

## The code

In site/src, rules/ has the geometry, the flight and the scoring, with no vars or views. An `Instant`
is her and the water at one tick: the ghost flies one ahead, a `Flight` keeps them all, a practice
starts from one, and going back returns to one. art/ draws the square through any camera, and views/
has the stage, the viewfinders and the album. There lettering.stet finds room for words on the stage.
game.stet has the state and the loop, and speaker.stet the port that sounds go through.

Of Stet's own parts it uses the look, icons, dialog, tooltips and zoomable. It leaves shortcuts, since
steering needs keys that are held; tabs, since choosing an outing changes the whole scene and not a
panel; and toasts, since a picture's stars have to appear beside the bird, where the player is looking.
