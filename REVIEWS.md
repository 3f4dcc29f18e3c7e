# Reviews

## 2027-01-09, of 79e4a2b

One small bug. A hard game kept its limits, except in cases 2 and 4 below.

### Bug

**A dike can make a bed repeated.**

- Input: open `?chapter=dike&cliff=1`, and drill from the surface at 365 m, aimed down and 48° west.
- Right answer: no "Repeated" note. README.md says "A dike doesn't make a bed repeated", as the
  ticket for logs did. This core crosses no fault, and in the same history without its dike it
  repeats nothing. The stated limit doesn't cover it, since the core ends 52 m beyond the seam.
- What it did: the tray says "Repeated: gold seam, limestone". The log has gold 0.7 m, basalt 11.3 m,
  limestone 0.4 m, gold 0.3 m and limestone 33.6 m.
- Also `?chapter=dike&cliff=6`, at 348 m and 16° west, which says "Repeated: limestone". It's rare:
  in chapter 5's first 40 cliffs, I found 20 such holes that cross no fault, in 6 of the cliffs.

### For the owner to decide

I saw each of these. All but the first and the last are gaps that README.md already names.

1. **A flicker can call a bed repeated in the middle of a core,** and the stated limit is only of
   its end. At `?chapter=slope&cliff=3`, drill from the tunnel at 80 m, up and 86° east. The core
   leaves an unfolded seam once, and crosses no fault. Its log has gold 38.6 m, limestone 2.5 m,
   gold 1.0 m and limestone 18.0 m, and the tray says "Repeated: gold seam, limestone". That follows
   the 2 m rule, but suggests a fault that isn't there. About 1 in 250 holes from chapter 2's tunnels
   does it.
2. **A tab from before hard games makes them all usual, with no warning.** I drilled both holes at
   `?chapter=wall&cliff=3&hard=1`, and then one in chapter 2 in a tab of 15bfd5b. The hard game lost
   its "Hard", and had 1 of 3 boreholes left. The ticket says that its limits hold across tabs.
3. **About one cliff in eight can't be hard** (744 of 6,000), which the ticket doesn't provide for.
   The page's reason, "This cliff can't be won as a hard game", isn't always true. It says that at
   `?chapter=wall&cliff=4&hard=1`. But a fault at 173 m that leans 30° east, with the east up 43 m,
   has a target 25 m east and 43 m up. That tunnel is under 50 m, and earns three stars. Of 39 such
   cliffs, 14 had gold that counts within 50 m.
4. **One damaged game starts them all afresh, with no warning.** With a tilt of 90° written into
   another cliff's save, a hard game that had used a hole opened with 2 of 2 left.
5. **Of two moves that tabs save in the same millisecond, one is lost, with no warning.** That
   happened 12 times in 12, on one cliff or on two. It took a script to do it.
6. **Stars can come cheaply.** `?chapter=wall&cliff=3` gives all three with no borehole. At
   `?chapter=deep&cliff=5960`, a level tunnel of 23 m strikes on a theory that matches no core.
7. **A game in progress is easy to mislay.** After "New cliff" or "Hard cliff", "Chapters" leads to
   the new cliff. The old game is still saved, but only Back or its address finds it.

### What I tried

- On the page, in Chromium: 15 odd addresses, Back and Forward between hard and usual games, a tab
  that comes back after another has drilled, undo and shortcuts while a dialog is open, full
  storage (which warns), and a tunnel of just 50 m. Also 28 sessions of up to 150 random steps, and
  eight windows from 320 to 1920 pixels wide with a log open.
- Time: Fine-tune with eight events and nine cores took under 5 s, and "Hard cliff" in chapter 6
  under 0.2 s.
- By calling the rules: 6,000 cliffs were all generated, and the real history agreed at every
  ordinary contact of their given cores. In 3,000 more, no lost seam over 20 m from the wall was
  denied a strike, looking every 2 m. I looked for false repeats in over 1.5 million holes.
