# Reviews

## 2027-01-09, of f768844

One small bug. I saw no wrong picture, wrong score, lying ghost or panic.

### What I tried

I played the built page in Chromium, with real key, mouse and touch events.

- 42 rounds and 84 practices with random steering, over all five outings, pausing at random and going
  back about 400 times. About 400 ghosts had the stars of the pictures that followed. Every album
  matched its bar and its total, and no practice changed an album or a best score.
- Every screen at 15 sizes, from 320 by 568 to 3440 by 1300. No button was cut off or covered. She
  flew to the pointer or the finger at each of five sizes.
- Double clicks, Escape again and again, leaving the window with a key held, a second tab, and
  storage that's cut short, malformed or full.
- By the rules alone: about 2,000 flights that were level or climbing at 1 m or higher after random
  keys, and then kept to keys that don't point down. None skimmed.

I didn't try another browser or a real phone, or listen to the sound.

### Bugs

**1. Escape doesn't pause while a tooltip is showing.**

- Input: take off in First light. Click the Pause button, leave the mouse there, and press Enter for
  "Keep flying". Press Escape when Marisol's countdown reads about 1.3.
- The right answer: the round pauses. README.md says "P or Escape pauses", with no exception.
- What it did: she flew on, and Marisol took her picture, which going back can't undo. A second Escape
  paused. P pauses the first time.
- It also happens with the mouse resting on Guides or Sound, and after tabbing to Guides. At 844 by 390
  it's enough to click "Take off" and leave the mouse alone, since Guides then lies under it.

### For the owner to decide

These look deliberate, but each can cost a player something.

- **A round that has all its pictures can still be lost.** In First light, pause at 29 s, just after the
  last click, with "★ 7 of 18" in the bar. Choose "Back to the square". There's no best score and no last
  album, and nothing warned of that. Should the round count once its last picture is taken?
- **A reload loses the album,** and so its practices too. The best score stays.
- **"Back two seconds" can give next to nothing.** In First light, pause at 5.6 s, and it goes back 0.1 s,
  to Marisol's click. The pause does say why. This is README.md's open question.
- **A patch's rim isn't safe.** With her middle anywhere on the paint, facing any way, 4.0% of 6,000 poses
  weren't perfect on the patch that Odile and Kenji share in The festival, and 3.5% on Odile's own. A
  picture from a rim can get just one star. README.md said up to about 2%.
- **The briefest tap of Down can lead to a skim much later.** In First light, hold Down from 11.5 s to
  11.55 s, when she's 5 m up. Hold Left from 12.05 s to 12.4 s, and let go. She dives into the water.
  Without the tap she pulls out at 0.6 m. Should the tap count as steering that dive?
- **A double click on "Take off" at 844 by 390 turns the guides off,** or on, since the second click
  lands on Guides.

## 2027-01-09, a second look, of 3cddf0f

Two small bugs, both in what the page tells the player. I saw no wrong picture, wrong score or panic.
The code is the same as in the review above, so its bug and its questions still stand.

### What I tried

I played the built page in Chromium, and kept to what that review doesn't mention.

- The pixels of 13,280 viewfinder pictures, over all five outings, against their verdicts. None showed
  her in a view that she was judged to be out of.
- The explanations of 1,496 pictures, by the rules alone, for how much of her they say was in the sky.
- Whether the ghost's stars can be read, at about 2,400 moments over three window sizes.
- The closer look's zoom, leafing and wider view, and 20 randomly steered albums at 1366 by 768. None
  scrolled.
- The keyboard alone, other keyboard layouts, two fingers, dark mode, forced colors and a 24 px font.
- The notes that reach the browser's audio. The beeps and the shutter came on time, and none with
  Sound off.
- Speed and memory. Lanterns ran at 53 frames a second or more with the processor slowed four times.
  The heap stayed near 3 MB through 20 minutes of the game's time on the first screen.
- 9,000 random holds of keys and the pointer, by the rules alone. She never glanced off an edge.

I didn't try another browser, a real phone or a screen reader, or listen to the sound.

### Bugs

Places are in meters, across and up. Times are from the take-off.

**1. "A little of her showed in the sky" is said when nearly all of her did.**

- Input: in Lanterns, rest the pointer at (2, 3) from the take-off. Finish, and open picture 7.
- The right answer: words that agree with the picture. She's in plain view in Kenji's sky, with 99% of
  the points that she's judged by. The player reads this to learn how near she came.
- What it did: it said "A little of her showed in the sky as well." The one star is right.
- The album says it too, under picture 2 of First light with the pointer at (-2, 2), where it's 95%.
  Of the 1,496 pictures, 62 had this sentence, and 28 of those had more than half of her in the sky.

**2. A pair's names can hide the ghost's stars.**

- Input: at 1366 by 768, with the guides on, rest the pointer at (3, 4) from the take-off in The
  festival. That's just above Marisol and Kenji's shared patch. Watch from 18 s to their click at 20 s.
- The right answer: "Marisol ☆☆☆" and "Kenji ★☆☆" can both be read. README.md says that the ghost "shows
  the stars that the picture would earn, by name for a pair". It does say that a name is drawn over the
  ghost, but not that this may cost its stars.
- What it did: for the whole two seconds, "Marisol and Kenji" covered all of Kenji's line but a bit of
  the K. The ghost was at (2.08, 4.90).
- At 390 by 800 and 844 by 390, it's Marisol's line that's covered. I saw this only in The festival.

### For the owner to decide

Each of these can cost a picture, which going back can't undo.

- **A click to come back to the window ends the pause.** In First light, leave the window at 5 s, and
  then click the page outside the pause's box. She flies on at once, half a second before Marisol's
  click, with no chance to choose "Back two seconds". Should a click outside resume? I sent the page a
  blur event in place of really leaving.
- **Pause ignores a second finger.** At 390 by 800, keep one finger on the stage and tap Pause with
  another. She flies on. It works once the first finger is lifted.
- **P doesn't pause with a Russian keyboard layout,** where that key types "з", though W still steers.
