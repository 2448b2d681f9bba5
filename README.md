# Only in the Reflection

Four tourists crouch around a famous puddle, each framing the tower and its reflection from a
different height. You're a swallow who can't hover. When a shutter clicks, you want to be in the water
and not in the sky. There are five outings, from dawn to dusk, and each ends with an album of the
pictures that were taken.

The game is a page of HTML and SVG, written in Stet. Stet's pages are experimental, and this one has
only been tried in Chromium.

## Your first round

Serve the page from this folder, and open http://127.0.0.1:8080 in a browser.

    stet run --watch

Press Enter, and touch nothing else. The swallow takes off in the first outing, First light, and flies
back and forth while the tourists take six pictures. After half a minute their album opens, with
"★ 7 of 18".

Now choose "Fly again", and steer her with the pointer, a finger or the arrow keys. One of the
viewfinders counts down to the next click, and a colored patch in the sky has that tourist's name. Be
inside the patch at the click, and the picture earns three stars. Don't skim the puddle, since ripples
spoil everyone's reflection. Press P if you need to pause. "Back to the square" returns to the first
screen, where you can choose another outing and take off.

## The rules

### Pictures and stars

| Stars | The picture |
|-|-|
| ★★★ | All of her is in the water, and none of her is in the sky. |
| ★★☆ | Her body is in the water, though not all of her, and none of her is in the sky. |
| ★☆☆ | Only a feather is in the water, or she's in the sky as well. |
| ☆☆☆ | None of her is in the water. |

There are two ways to a perfect picture. You can pass just above the top of a frame, or hide behind
something that the reflected light passes under. Every outing can be flown perfectly.

- A finger tightens on each shutter before it clicks, and the tourists whose click comes soonest are
  named as next.
- Each click adds exactly one picture to the album, even when two tourists click together. A picture
  never changes once it's taken, and the score is the sum of the pictures' stars.
- A picture is taken from that tourist's lens, with the wide or close frame that the outing gives them.
  It has her position, angle and wings, the props and the water as they were at the click.
- The sky and the water are judged separately. A point of her is in the sky just when it's in the frame
  and no prop cuts the line to it. It's in the water just when its mirror image is in the frame, the
  light lands on calm water, and no prop cuts either leg of the light's path.
- When she's in both views, the picture's explanation says how much of her showed in the sky. Short of
  all of her, it's "a little" below a third, "most" above two thirds, and otherwise "about half".
- A picture with fewer than three stars says something like "She was 0.2 s early." or "She was 0.2 s
  late." if that tourist would have had three stars within a second of the click, in the flight as it
  was really flown. The nearest such moment counts, or the earlier on a tie, and the time is rounded up
  to a tenth. A closer look gives this beside the explanation, and the album in its place, with the
  guides on or off.

### Flying

- The game moves in ticks of 1/240 s. At ten frames a second or more, no time is lost or gained. A frame
  that stalls counts for at most 25 ticks, which is about a tenth of a second.
- In each tick she moves the way that she faces, by at least 6 mm and no more than 25 mm across or up.
  So she neither hovers nor jumps, and she can't linger in tiny circles either. Her wings beat between
  60% and fully open.
- She never flies past a side of the square, or the top or the bottom of her air. She levels off at the
  top and the bottom, and a side turns her back in a loop that leaves her flying level. The loop goes
  upward unless she's too high or already diving. Steering away from the side, straight up, or down by
  30 degrees or more takes her out of it.
- She skims when she's lower than half a meter over the puddle, and nothing else ripples it. The ripples
  last until two and a half seconds after she climbs away, and meanwhile no picture earns anything.
- She only skims if you steer her down. She pulls out of any other dive, such as when you turn her back
  while she's high and let go halfway round.

### Steering

- She flies toward the pointer or your finger, or the way that the arrow keys or WASD point. Pressing
  one of those keys drops the pointer, which then waits for as long as any is held.
- Whenever she sets off, whether at a take-off, at "Go" or after a pause, a key that's still held steers
  at once. The pointer is then ignored until it moves.
- Leaving the window lets go of all the keys.

### Guides and sound

The guides can be turned off, to fly by the viewfinders alone. While they're on, they show these things.

- A patch in each tourist's color, with their name, marks the places that give them three stars. When
  two click together, the place that serves both stands out with both names, and the places that serve
  only one fade.
- A ring closes on her as the click comes, and a line over the puddle shows where she starts to skim.
- For the last two seconds before each click, a ghost shows where she'll be and how she'll face if the
  steering stays as it is, with a faint path to it. It follows any change of steering at once, as when a
  pause drops the pointer. It's never in a viewfinder or a picture.
- The ghost shows the stars that the picture would earn, by name for a pair, and gets a gold disc when
  all are three. It says "Ripples" if the water will be rippled, even by a skim that's still to come.

A patch's name is drawn over the ghost. The ghost's words go above it, below it or beside it, wherever
they're nearest and clear of the names that show. While there's a ghost, the last picture's words give
way if they'd cover its words or the next click's names. She herself is drawn over the names and the
ghost as she passes.

With Sound on, a beep comes one second before each click, and another half a second before. With it
off, nothing plays.

### Pausing and going back

- P or Escape pauses at the first press, wherever the mouse and the focus are. So does a touch on Pause,
  even while another finger is steering, and so does leaving the window.
- Only Escape and the pause's four buttons end it. A click or a tap outside its box does nothing, and
  leaves the keyboard's focus where it was. A finger that was already down does nothing either, whether
  it slides or lifts.
- "Keep flying" goes on, and "Back to the square" leaves the round or the practice. "Start over" begins a
  round again at once, and returns a practice to its start.
- "Back two seconds" takes her, her trail, the water and the countdown back to how they were, and the
  fingers, the beeps and the ghost follow the countdown. It stops short at the take-off, at the start
  of a practice, or at the last click, and the pause says so when a click is in the way.
- You can go back as often as you like, with the guides on or off. The stretch that you gave up is
  forgotten, so early or late and a later practice go by what you flew in its place. The round still
  shows its total, and can set a best score.

After going back, and at the start of a practice, she's **held**: everything keeps still until you
choose "Go". The stage then shows no ghost and no picture's words, though the bar still has its stars.
You can pause while she's held, and she's still held afterward. Leaving the window doesn't pause her
then.

### The album and scores

- The album opens a second and a half after the last click. Open any picture for a closer look.
- The browser remembers your best score for each outing, and an album that beats an earlier best says
  "Your best yet".
- Once a round has finished, the square offers "Last album". That reopens the album as it was, with its
  own outing's title, light and buttons. Only finishing another round replaces it, but a reload loses it.
- Reopening an album and practicing change no album, no best score and no "Your best yet". They also
  leave the chosen outing as it was, even if it isn't the album's.

### Practice

- Every closer look offers "Practice this shot". That returns to the album's outing three seconds before
  the click, with her, the water, the props and the frames as they were.
- Only that click comes, or both of a pair, and the bar says "Practice" in place of the total.
- A second and a half after the click, each new picture is shown beside its original. "Try again"
  returns to the start, and "Back to the album" or Escape returns to the album.

### Window sizes

The buttons of a pause, a closer look and a practice show without scrolling at 844 by 390, 390 by 800
and 1366 by 768. At 1366 by 768 every album shows whole, and wherever one scrolls, it says that there's
more.

### What's simplified

- "All of her" means her middle, and points all round her outline that are at most 3 cm apart. That's
  a pixel or two of a picture. A share of her is a share of those points.
- She flies in one upright plane, and props are flat. Their posts and strings aren't obstructions, so
  pictures and viewfinders draw them, and their rings on the water, behind her and her reflection. The
  tourists aren't obstructions either, and are outside each other's frames.
- A camera aims by sliding its frame and not by tilting, as an architect's does.

### Limits

- The very rim of a patch isn't safe. Its dots are, but it's painted 8 cm beyond them, so with her
  middle on the paint, up to about 4% of pictures aren't perfect.
- A round counts only once its album opens, even if every picture has been taken.
- The briefest tap of Down counts as steering her down until she has pulled out.
- P goes by its letter, so some keyboard layouts have only Escape.
- No button but Pause works while another finger is down.
- At 844 by 390, a double click on "Take off" turns the guides off, or on, since the second click lands
  on Guides.
- The room that's left for words on the stage is an estimate, which an unusually wide font could outgrow.

## What's proved and what's only tested

    stet prove
    stet test --scripts

Some of the tests need Chromium, and one needs Python.

The proofs are about the code in site/src/rules and site/src/words.stet, unless they're said to be about
the page. Stet's claims about pages are experimental. What the page gives the rules is only tested:
the outing's plan, the player's steering, the time between frames, the flight to go back in, and the
flight and the click to practice. So is what the page draws of them.

**Pictures and stars.** It's proved that each click adds one picture that never changes, what that
picture has, and who's named as next. So are the conditions for being in the sky and in the water, the
table of stars, and that the score goes up by just what each picture earns, which is never more than
three. Reflected light is proved to leave the water at the slope at which it arrives, for any point in
the square that isn't below the ground, and a prop never hides what's in front of it.

The geometry that those proofs take as given is only tested: what's in a frame, where her outline and its
mirror image are, where the puddle ends, and whether a prop cuts a line. The stars are compared with a
second way of judging, in rules/photo.tests, over 80,000 pictures from the outings and more with props
placed at random. So is how much of her is in the sky, in those from the outings. The fingers' countdowns
are only tested too, as is that every outing can be flown perfectly.

**A picture's words.** It's proved when an explanation says that she showed in the sky as well, and how
much of her it names. The other explanations, and verdicts such as "Seen twice", are only tested. Early
or late is proved to pick the right chance of three stars, and to say neither just when there was no
chance or the click itself was one. Finding which moments were chances is only tested, and so whether
"early" and "late" are the right way round. So are the rounding, and that each goes with its own picture.

**Flying.** The rules for ticks and stalls are proved, as are how far she moves in a tick, that she stays
in her air, and the rule for ripples. Of the page, it's proved that only the game's loop moves a round on.
That she only skims if she's steered down is proved from the take-off until the first time that she is,
however briefly, and a pointer that's below her counts. That she pulls out of other dives after that
isn't proved.

Her turns, her loops, her wings, that she can't linger, and that her angle is the way that she faces are
only tested. So is that steering her down does make her skim, and that from level flight at 1 m or higher
she never skims while the pointer rests beyond a side, at 2.5 m or higher.

**The guides.** It's proved that a ghost is foreseen for just its two seconds, and that it never lies,
even after going back: if the steering stays as it is, the round takes exactly the pictures that it
foresaw. That it's given the same steering as she is, and is drawn as foreseen and only when it should
be, is only tested. So are the line over the puddle, and that every dot in a patch gives three stars, to
both tourists if it's shared. Where words go is only tested: Chromium measures them at the three window
sizes, with random steering.

**Going back and practice.** It's proved that the record of a flight gives back her and the water at each
tick. Going back is proved to stop where it should, and to restore her and the water so that, steered
as before, she flies as before. It loses no picture, repeats no click, and forgets just the stretch that
was given up. A practice is proved to start as its rules say, with only its own click or pair, and to
give the very same pictures if it's steered as the round was, tick for tick. Holding her until "Go",
bringing back her trail and the rings, and pairing each new picture with its original are only tested.

**The album and scores.** It's proved when a round is over, and that every click has its picture by then.
Of the page, it's proved that a score is saved only once a round is over, that it's a round's total, and
that a practice never saves one. That it's the round that was just flown, that it's saved under the right
outing, and that a worse score never replaces a better are only tested. So are the last album, and that
a practice leaves it and the chosen outing alone.

**Sound.** Of the page, it's proved that no sound is started while Sound is off. That the beeps and the
shutter's sound come on time is only tested, by listening in the speaker's place.

**The keys, the pointer, pausing and the layout** are only tested. The tests pause with the mouse or the
focus on each of the bar's tools, and with a second finger.

**The drawings** are tested against what was judged. Her outline and its mirror image run through the
points that she's judged by, and any 3 cm of her that's drawn is judged. The props, the tower and the
water's edge are where the rules have them, and only a prop covers her. Chromium is asked which shape is
on top, round the outline of each kind of prop, at her middle in one album's pictures, and across her
reflection in two that have her behind a post. test/colors.py reads the pixels of one viewfinder and the
stage. It checks that she stands out from the sky and the water in each outing's light, and that the first
screen's patches and a shared patch stand out too.

**Nothing checks** any other colors, such as the ghost's, or hears what the browser makes of a note.

## The code

The page is in site/src, and `stet release` builds it into site/dist.

| Where | What it has |
|-|-|
| rules/ | The geometry, the flight and the scoring, with no vars or views. |
| game.stet | The `Screen` that's showing, the round on the stage, and the loop that moves it. |
| input.stet | What the keys and the pointer do, and what happens when the window is left. |
| controls.stet | How the player is steering now. |
| words.stet | What's said about a picture. |
| saved.stet | What the browser remembers. |
| sound.stet, speaker.stet | The sounds, and the port that they go through. |
| art/ | The square, drawn through any camera. |
| views/ | The stage and its guides, the viewfinders, the bar and the dialogs. |
| app.stet | The page itself, and the claims about the whole of it. |

An `Instant` is her and the water at one tick. A `Round` has the present one, the ghost flies one ahead,
a `Flight` keeps them all, a practice starts from one, and going back returns to one. To put words on the
stage, start at views/lettering.stet, which says what makes way for what. To add a dialog, use one from
views/dialogs.stet, so that its keys are heard.

Most tests are beside the file that they test. Those of a practice are in game.tests, and
going_back.tests has its own subject. The page's tests share helpers.tests, which takes places in meters,
and rules/flying.tests flies a round by the rules alone.

Of Stet's own parts, the game uses the look, icons, dialog, tooltips and zoomable. It leaves shortcuts,
since steering needs keys that are held; tabs, since choosing an outing changes the whole scene and not a
panel; and toasts, since a picture's stars have to appear beside the bird, where the player is looking.
