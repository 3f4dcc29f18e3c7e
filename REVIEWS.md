# Reviews

## 2027-01-09, of 79e4a2b

One small bug. A hard game kept its limits, except in cases 2 and 4 below.

### Bug

**A dike can make a bed repeated.**

- Input: open `?chapter=dike&cliff=1`, and drill from the surface at 365 m, aimed down and 48° west.
- Right answer: no "Repeated" note. README.md says "A dike doesn't make a bed repeated", as the
  ticket for logs did. This core crosses no fault, and in the same history without its dike it
  repeats nothing. The stated limit doesn't cover it, since the core ends 52 m beyond the seam.
- What it did: the tray says "Repeated: gold seam, limestone". The log has gold 0.7 m, basalt 11.3 m,
  limestone 0.4 m, gold 0.3 m and limestone 33.6 m.
- Also `?chapter=dike&cliff=6`, at 348 m and 16° west, which says "Repeated: limestone". It's rare:
  in chapter 5's first 40 cliffs, I found 20 such holes that cross no fault, in 6 of the cliffs.

### For the owner to decide

I saw each of these. All but the first and the last are gaps that README.md already names.

1. **A flicker can call a bed repeated in the middle of a core,** and the stated limit is only of
   its end. At `?chapter=slope&cliff=3`, drill from the tunnel at 80 m, up and 86° east. The core
   leaves an unfolded seam once, and crosses no fault. Its log has gold 38.6 m, limestone 2.5 m,
   gold 1.0 m and limestone 18.0 m, and the tray says "Repeated: gold seam, limestone". That follows
   the 2 m rule, but suggests a fault that isn't there. About 1 in 250 holes from chapter 2's tunnels
   does it.
2. **A tab from before hard games makes them all usual, with no warning.** I drilled both holes at
   `?chapter=wall&cliff=3&hard=1`, and then one in chapter 2 in a tab of 15bfd5b. The hard game lost
   its "Hard", and had 1 of 3 boreholes left. The ticket says that its limits hold across tabs.
3. **About one cliff in eight can't be hard** (744 of 6,000), which the ticket doesn't provide for.
   The page's reason, "This cliff can't be won as a hard game", isn't always true. It says that at
   `?chapter=wall&cliff=4&hard=1`. But a fault at 173 m that leans 30° east, with the east up 43 m,
   has a target 25 m east and 43 m up. That tunnel is under 50 m, and earns three stars. Of 39 such
   cliffs, 14 had gold that counts within 50 m.
4. **One damaged game starts them all afresh, with no warning.** With a tilt of 90° written into
   another cliff's save, a hard game that had used a hole opened with 2 of 2 left.
5. **Of two moves that tabs save in the same millisecond, one is lost, with no warning.** That
   happened 12 times in 12, on one cliff or on two. It took a script to do it.
6. **Stars can come cheaply.** `?chapter=wall&cliff=3` gives all three with no borehole. At
   `?chapter=deep&cliff=5960`, a level tunnel of 23 m strikes on a theory that matches no core.
7. **A game in progress is easy to mislay.** After "New cliff" or "Hard cliff", "Chapters" leads to
   the new cliff. The old game is still saved, but only Back or its address finds it.

### What I tried

- On the page, in Chromium: 15 odd addresses, Back and Forward between hard and usual games, a tab
  that comes back after another has drilled, undo and shortcuts while a dialog is open, full
  storage (which warns), and a tunnel of just 50 m. Also 28 sessions of up to 150 random steps, and
  eight windows from 320 to 1920 pixels wide with a log open.
- Time: Fine-tune with eight events and nine cores took under 5 s, and "Hard cliff" in chapter 6
  under 0.2 s.
- By calling the rules: 6,000 cliffs were all generated, and the real history agreed at every
  ordinary contact of their given cores. In 3,000 more, no lost seam over 20 m from the wall was
  denied a strike, looking every 2 m. I looked for false repeats in over 1.5 million holes.

## 2027-01-09, a second look, of cc776e4

Three small bugs, all in how the page shows things. I found no lost work and no panic. The bug
above is still there, since no code has changed. Phones were Chromium's, emulated with touch.

### Bugs

**1. On a phone, the verdict and the stars come up behind the cliff.**

- Input: at 360 by 640, open `?chapter=wall&cliff=3`, and scroll only as far as each button needs.
  Press "Drill here", "Explain the cores" and "Fault". Set it to lean 24° east, with the east down
  44 m. Press "Plan the tunnel", "Dig the final tunnel" and "Dig".
- Right answer: "Gold, just where you said!" and three stars are in sight. They're the result of the
  game, and the page moves the focus to that heading.
- What it did: the cliff covers the top 222 pixels, and the heading and the stars are at 59 to 173.
  The first thing that can be read below it is "Compare", and the player has to think of scrolling
  up. With all three holes drilled, it's the same at 375 by 553 and 390 by 664, but not at 360 by
  740 or 412 by 780.
- The cliff hides the keyboard's focus too. In a window of 683 by 768, with no log open, tab to the
  Wall's core and then Shift+Tab back to "1. Drill". That has the focus, wholly behind the cliff.

**2. A core that's all basalt is spoken as "Wall has", and nothing more.**

- Input: open `?chapter=dike&cliff=8`, and look at the accessible name of the Wall's strips in the
  tray.
- Right answer: a whole sentence, such as "Wall has basalt". The spoken list follows the log, says
  README.md, and this log has 9.5 m of basalt.
- What it did: the name is "Wall has ". The Wall has no beds in 42 of 1,000 cliffs in chapter 5, and
  19 of 1,000 in chapter 6.

**3. On a small phone on its side, an open log pushes "Fault" and "Dike" partly off the screen.**

- Input: at 667 by 375, open `?chapter=wall&cliff=7`, open the Shaft's log, and go to "2. Explain".
- Right answer: the six buttons fit their panel, with no sideways scrolling, as with the log closed.
- What it did: those two spill out of it, and their words are cut off. The page is 680 pixels wide,
  and scrolls sideways. It's 13 pixels too wide at 568 by 320 and 740 by 360 too, and fits at 780.

### For the owner to decide

Both follow README.md's rules.

1. **A tunnel can end in gold, and be told "Nothing but bare rock".** At `?chapter=dike&cliff=8`, add
   an upright fault at 236 m with the east up 9 m, and dig to "13 m east, 3 m down". The tunnel goes
   through the dike to a sliver of seam. The cliff says "No gold", and pointing there says "This is
   gold seam, as your theory says." It's lost seam, and cut off from the miners' own, but no fault
   carried it away. So "the rest of the lost seam" doesn't always count, as README.md's table has it.
   Of each chapter's first 400 cliffs, four in chapter 5 and nine in chapter 3 have a few spots of
   lost seam that don't strike.
2. **An empty theory strikes in a quarter of the cliffs of chapters 2 and 4,** which adds to case 6
   above. By calling the rules, its farthest target struck in 248 and 264 of the first 1,000.

### What I tried

- The site that `stet release` builds, served from a subfolder, with a real mouse, keys and touch:
  dark mode, each Wasm file and the worker failing to load, Back in the middle of a slide, undo in
  the middle of reordering, Enter held on "Dig the final tunnel", and whether a double click could
  dig or spend a hole.
- 22 theories of eight events at the ends of their sliders, with knobs dragged off the cliff. A
  replay in chapter 6, and another cliff opened in the middle of one.
- Thirteen windows with eight events and eight cores, with a log open and closed, for sideways
  scrolling and hidden focus.
- By calling the rules: each chapter's last 1,000 seeds all generate. The tests of game/, geology/
  and art/ pass as JavaScript too, so the page's cliffs match the record of seeds.
