# Reviews

## 2027-01-09, of f768844

One small bug. I saw no wrong picture, wrong score, lying ghost or panic.

### What I tried

I played the built page in Chromium, with real key, mouse and touch events.

- 42 rounds and 84 practices with random steering, over all five outings, pausing at random and going
  back about 400 times. About 400 ghosts had the stars of the pictures that followed. Every album
  matched its bar and its total, and no practice changed an album or a best score.
- Every screen at 15 sizes, from 320 by 568 to 3440 by 1300. No button was cut off or covered. She
  flew to the pointer or the finger at each of five sizes.
- Double clicks, Escape again and again, leaving the window with a key held, a second tab, and
  storage that's cut short, malformed or full.
- By the rules alone: about 2,000 flights that were level or climbing at 1 m or higher after random
  keys, and then kept to keys that don't point down. None skimmed.

I didn't try another browser or a real phone, or listen to the sound.

### Bugs

**1. Escape doesn't pause while a tooltip is showing.**

- Input: take off in First light. Click the Pause button, leave the mouse there, and press Enter for
  "Keep flying". Press Escape when Marisol's countdown reads about 1.3.
- The right answer: the round pauses. README.md says "P or Escape pauses", with no exception.
- What it did: she flew on, and Marisol took her picture, which going back can't undo. A second Escape
  paused. P pauses the first time.
- It also happens with the mouse resting on Guides or Sound, and after tabbing to Guides. At 844 by 390
  it's enough to click "Take off" and leave the mouse alone, since Guides then lies under it.

### For the owner to decide

These look deliberate, but each can cost a player something.

- **A round that has all its pictures can still be lost.** In First light, pause at 29 s, just after the
  last click, with "★ 7 of 18" in the bar. Choose "Back to the square". There's no best score and no last
  album, and nothing warned of that. Should the round count once its last picture is taken?
- **A reload loses the album,** and so its practices too. The best score stays.
- **"Back two seconds" can give next to nothing.** In First light, pause at 5.6 s, and it goes back 0.1 s,
  to Marisol's click. The pause does say why. This is README.md's open question.
- **A patch's rim isn't safe.** With her middle anywhere on the paint, facing any way, 4.0% of 6,000 poses
  weren't perfect on the patch that Odile and Kenji share in The festival, and 3.5% on Odile's own. A
  picture from a rim can get just one star. README.md said up to about 2%.
- **The briefest tap of Down can lead to a skim much later.** In First light, hold Down from 11.5 s to
  11.55 s, when she's 5 m up. Hold Left from 12.05 s to 12.4 s, and let go. She dives into the water.
  Without the tap she pulls out at 0.6 m. Should the tap count as steering that dive?
- **A double click on "Take off" at 844 by 390 turns the guides off,** or on, since the second click
  lands on Guides.
