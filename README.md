# The Seam That Vanished

A geology puzzle on a web page. The miners' gold seam has ended at a wall of different stone, and
you have a few boreholes and one tunnel with which to find it again.

1. **Drill** from the surface or the old tunnel. Each core is a narrow window on the real rock.
2. **Explain** the cores by stacking up tilts, folds, faults, erosion, floods and dikes. Your theory
   is the pale rock, and a red edge shows where a core disagrees with it. Set an event by its
   sliders or its knobs on the cliff, and drag it up or down the list to change the order. Once the
   fit is 70%, Fine-tune can polish the numbers.
3. **Tunnel** to a spot where your theory puts the seam. Then the whole cliff is revealed, and you
   can replay what really happened.

Press a core in the tray to open its **log**, which measures each bed and says how far off your
theory has each contact. From there, **tie** it to a second core, to read off a slip or a dip.

There's a star for striking the seam, one for matching every core to 90%, and one for having 90% of
the cliff right. Each of the six chapters makes new cliffs on request, and a cliff's address can be
shared. Games are saved in the browser. For a **hard** game, with one borehole fewer and a tunnel of
50 m in place of 80, press "Hard cliff".

It's written in Stet, whose pages are experimental. It has been tried only in Chromium.

    stet run --watch    # serves it at http://127.0.0.1:8080, and needs Node 22.15 or later
    stet test           # runs the tests, for which the page needs Chromium
    stet prove          # proves the claims
    stet release        # writes the site to site/dist

## The rules that it keeps

A *history* is a list of events: the cliff's real one, or your theory. *Lost seam* is gold that's
more than 8 m above, below or beyond the old tunnel. A *target* is a spot that the page offers for
the final tunnel, along the middle of a history's lost seam.

Three gaps are shared by all the rules:

- The proofs are of the rules' own functions. It's only tested that the page gives those the right
  things, and shows what comes back.
- They take the saved game as they find it. It's only tested that games last across reloads and
  tabs, and [Limits](#limits) has the cases where they don't.
- They don't show that nothing panics.

| Rule | Proved | Only tested |
|-|-|-|
| **Every core is cut from the same history.** | Every sample of every core is the rock that the mine's history leaves at that spot, and each hole has a core from its collar to its tip. Drilling and digging change neither the history nor the earlier cores. Each pixel of a history's picture has the color of the rock that the whole history leaves there, or that color in shade. | Where a hole's collar and tip are, and where the three given cores run. That each rock has its own color, and that the canvas and the tray put the right pictures in the right places. |
| **Crossing boreholes agree.** | Two cores show the same rock in any half-meter cell that they share. A borehole is an unbroken chain of cells with no diagonal steps, and the straight line between its end cells touches every one. | That two chains which cross do share a cell, and that on the canvas neither core covers the other. |
| **Events apply in order, and only to rock that exists.** | Each event acts on just what the ones before it left. Tilts, folds and faults move rock without losing or making any. A fault moves only its east side, up or down by just its slip, and no tilt or plane goes the wrong way. Erosion takes just what's above its surface. A flood fills just the open space, with pebbles below its level and chalk above. A dike replaces just the rock within 5 m east or west of its plane. Nothing makes gold. | How steep an angle is, the shapes of folds and worn ground, and the old beds' heights. That the words and the knobs agree with the rock, and that the list on the page is the order that's used. |
| **The lost seam is within reach.** | The old tunnel is in the seam, and ends at a wall of other stone. The real history has a target underground within 80 m of that wall, or 50 m in a hard game, and a tunnel to it strikes. | That the generator finds such a history. It checks each one that it invents as the page runs, and would panic after 10,000 failures. That your sliders can be set to the real history, and that the targets cover the whole middle of the seam within reach. |
| **Every event leaves a trace.** | A cliff's events come in one of its chapter's orders. Leave any one out, and under 98% of the cliff is right, which the generator checks for every cliff. | How the share of the cliff that's right is measured, which is by a sample every 3 m. |
| **The stars are earned.** | A tunnel strikes, for the first star, just when it meets gold that counts on its way or within 3 m of its end, looking every half meter. Only real lost seam can count. The second star takes 90% of the samples in every core, and the third 90% of the cliff. All are judged on the theory that you dug on. With the real history as your theory, any target earns all three. A worse game never lowers a chapter's best. | That the tail of the miners' own seam doesn't count, and that lost seam does if a fault has carried it off or it runs unbroken to a target of the real history. A sliver that does neither can miss, as [Limits](#limits) says. How much of the cliff a wrong theory has right. |
| **A few holes, and one tunnel.** | A game never has more holes than it's allowed, or two along the same route. A move is made if, and only if, the saved game allows it. An edit or a tunnel is refused if the saved theory isn't the one that it was planned on. After the tunnel, nothing changes the holes, the theory or the tunnel. A save that keeps these rules comes back with the same holes and tunnel. | How many holes each chapter allows. That the page saves only by such moves, and asks before it digs. |
| **A hard game keeps its limits.** | A hard game is allowed just one hole fewer than usual, and no move gives it more, or a tunnel over 50 m. The first hole or tunnel fixes whether a game is hard, and a theory doesn't. Until then, it's whichever was asked for. But a cliff whose real history has no target within 50 m is never hard. | That the address asks for the right kind and is put right, which cliffs the buttons pick, the ring and the words, and that old saves are usual. That the rock is the same, though the generator is never told the kind of game. |
| **A seed always means the same cliff.** | Nothing. | 61 cliffs in each chapter, with three cores from each, match a record in game/seeds.tests. A finished game, written out as it's saved, keeps its stars. |
| **Fine-tune never fits the cores worse.** | It never lowers the fit, and keeps the events' kinds and order. If every core matched, they all still do. | That it helps, that it's offered from 70%, that the tunnel waits for it, and that the fit is the cores' average. It sees only the cores, so it may get less of the cliff right. |
| **A log's rows cover its core, and keep all its gold.** | The rows run from the first sample to the last with no gap or overlap, in samples or in depth. Each begins and ends in its own rock, which isn't the next row's, and every sample of gold is in a row of gold. | That just the flickers are merged, how depth is measured, and how the figures are rounded. |
| **A log's contacts are true.** | At each contact, the core goes from the one rock to the other. In a borehole's log, the real history agrees at every contact, and "Fault" always marks a real fault. The search straight above and below finds the nearest place, if any, where your theory has the rocks meet. It looks every half meter, and takes the higher of two as near. | That no contact is left out, and which mark each gets. That a theory agrees only within 1 m, and that otherwise the log gives what the search found. That the three given cores keep a borehole's rules too. |
| **Ties join like contacts.** | Each tie joins two ordinary contacts of the same rocks, one from each core, and every such pair has a tie. | That no pair has two, and a tie's figures and its line. |
| **Reading a log tells no secrets, and changes nothing.** | Opening, tying and closing never touch what's saved. | That a log tells no secrets, though it's worked out from only the cores and a theory. That its controls change nothing else, and that it gets no further than the bit has. |

The notes on missing and repeated beds, the places of labels and letters, the spoken lists, the
caption, the key, the replay, all the controls and the rules for [small screens](#small-screens) are
only tested.

## Hard games

- A hard game has one borehole fewer than its chapter's usual, and a final tunnel of at most 50 m.
  Its stars are judged in the same way, and count toward the chapter's best.
- Its address ends in `&hard=1`. Any other value means a usual game.
- A cliff has one game and one theory. Its first hole or tunnel fixes whether it's hard, whichever
  address opens it later, and the address is put right. Games that were saved before are usual.
- "Hard cliff" opens a hard game, "New cliff" a usual one, and "Another like this" one like the last.
  "Chapters" and "Next chapter" open a hard one only if it's already fixed as hard.

Where the rules left a choice, or clashed:

- **About one cliff in seven can't be hard,** since its real history has no target within 50 m. The
  lost seam has to be within reach, and the rock can't change. So "Hard cliff" passes over those,
  and `&hard=1` opens one as a usual game, says so, and is taken off the address.
- A random cliff is never the one that's open, or one that's already fixed the other way.
- A save with only a theory isn't fixed yet, even if it's from before there were hard games.
- If another tab has fixed the game unseen, a move is judged as the game was fixed. A tunnel that's
  now too long is refused, and the page says so.

These must always hold:

- A hard game never has more holes or a longer tunnel than it allows, across reloads and tabs.
- A cliff's rock is the same in a hard game as in a usual one.
- Every game, hard or usual, has lost seam within its own tunnel's reach.

## Logs and ties

- A log has a row for each stretch of one rock along the core's center line, however thin. Depth is
  the straight distance from the first sample, and thickness runs to the next row's depth, or the
  last sample's.
- Slanted cores flicker at contacts. So, working from the start, a stretch under 2 m thick with the
  same rock before and after it becomes part of that rock, unless it's gold.
- A contact is at the first sample of each row after the first. It's ordinary between old beds that
  are neighbors, or between pebble bed and chalk. It's a "Fault" between other old beds, "Erosion or
  a fault" between an old bed and pebble bed or chalk, and a "Dike" beside basalt.
- The theory agrees at an ordinary contact if it has those rocks meet within 1 m. Otherwise the log
  gives the nearest place straight above or below, within the cliff, and the higher of two as near.
- A tie joins each ordinary contact to every one of the same two rocks in the other core. If its
  ends are under 5 m apart east to west, it gives only their difference in height.
- Ties go when the log closes, and opening another cliff closes it.
- The tray's notes follow the log, and a core's spoken list names every row, in order, basalt
  included.
- For the "Repeated" note alone, a row under 2 m thick doesn't count, even of gold, unless one of
  its own contacts is marked "Fault" or "Erosion or a fault". Rows of one rock that are then
  neighbors are one bed, as they are across a dike.
- Core letters cover neither each other, the scale nor a knob's label. At any size, the caption
  doesn't hide the rig, and no rock is alone on a line of the key.

Where the rules left a choice:

- A theory is sampled every half meter, as a core is, and two rocks meet halfway between neighboring
  samples. So a sliver of theory that's thinner than that can be missed. "Within 1 m" is in any
  direction.
- "Within the cliff" is from its foot to 240 m up, even where today's hills are lower. That keeps
  the hills out of a log, and still gives the slip when a theory has a contact in the sky.
- A stretch that has taken in a flicker is itself merged, if it's still under 2 m and has the same
  rock on both sides.
- A thickness is the difference of two depths as they're shown, so a log's figures add up. The rules
  about 2 m go by the depths before rounding, so a row that's shown as 2.0 m can be just under.
- Opening another core's log drops the ties.
- Pebble bed is lilac on the cliff too, so that the key stays true.

These must always hold:

- Logs and ties depend only on the cores and the theory, and tell nothing else of the hidden rock.
- A core's notes and spoken list follow from its log alone, and tell nothing else of the hidden
  rock.
- A log's rows cover its core with no gap or overlap, and keep all its gold. "Fault" always marks a
  real fault, and the real history agrees at every ordinary contact.
- Reading logs changes no hole, theory, score or save.

## Small screens

- When the verdict appears, its heading and all three stars are in sight, however the page was
  scrolled. That's so after a reload or Back too.
- The cliff never hides what has just taken the focus. On an upright phone, it stays in sight.
- The cliff's labels and the scale's numbers are whole and clear of each other, from 320 pixels up.
  "The seam ends here" stays above the wall, and has a line to it.
- Every control fits its panel with its words whole, from 320 pixels up, either way round, with or
  without a log.

Where the rules left a choice:

- Adding an event scrolls to its sliders. If that hides its button, the first one takes the focus.
- In an upright window under 420 pixels high, the cliff scrolls away, to leave room for the verdict.
- Labels go on top of lines and knobs. Each steps aside from those before it: the scale, "shaft",
  "old tunnel", and then the rest. "real" and "your theory" go when their side is too narrow for
  them.
- Where the numbers along the foot would run together, as beside a log on a small phone, only the
  hundreds have one.
- In a window under 480 pixels wide, the log is never beside the cliff.

This must always hold:

- On a small screen the player can see the verdict, the focused control and the cliff's labels, and
  never has to scroll sideways.

## What I decided

- The old beds are the same in every cliff, and today's hills are carved last. Neither is a guess.
- Tilts and folds shear the rock up and down about the shaft, and a fault moves its east side. So
  the part that the player knows stays still while they work.
- The miners dig only to where the theory has seam, so finding gold with a drill isn't enough. The
  tunnel strikes if it meets the lost seam on its way, or within 3 m of its end.
- Seam is *lost* if it's more than 8 m above or below the old tunnel, or beyond an end of it and
  more than 8 m from that end. Nearer seam is what the miners already have, so it can't be aimed at
  or struck.
- The miners' seam can taper on past that. So gold is a strike only if a fault has carried it away
  from the wall, or if it runs unbroken to the middle of the lost seam, as it can behind a dike.
- If another tab has changed the theory unseen, an edit or a tunnel is refused, and the page says so.
- A hole that has been drilled can't be taken back, or drilled again. A theory has up to 8 events.
- The answer is worked out in the browser, so nothing stops someone who wants to cheat.

## Limits

- **In a rare cliff, the lost seam still touches the old one.** Of the first 8,000 in each chapter,
  three do. In chapter 6's cliff 5960, erosion has only worn the seam thin, so a tunnel straight on
  strikes. In chapter 3's cliffs 5954 and 6178, the fault has left one against the other. They stay,
  since throwing them out would change the rock under their saves and links.
- **A sliver of lost seam that no fault carried off can miss.** In chapter 5's cliff 8, a tunnel to
  13 m east and 3 m down from the wall ends in gold behind the dike, and isn't a strike.
- **Games are saved together,** as one value, and a browser has no lock on that. So if two tabs save
  within about 5 ms, one move is lost, even if they're on different cliffs. And if one game is
  damaged, they all start afresh.
- **A tab from before there were hard games doesn't know of them.** If one is still open and saves a
  move, every saved game becomes a usual one.
- **The star for the cores needs no borehole.** With none drilled, the three given cores earn it.
- **A core can't always settle whether a bed is repeated.** A hole that grazes a contact can still
  get a false note, and a thin true repeat can go unnoted.

## The code

In site/src, `geology/` works out the rock, and `game/` has the mine, the cores and the scoring.
Those two have no vars or views, and hold all the claims but those in art/raster.stet and
state/logbook.stet. `art/` paints, `state/` has the vars and what's saved, and `views/` has the
markup. A saved game names its cliff by a seed, so a change to the generator, the rock or the holes
changes what's under people's saved games and links. game/seeds.tests is there to fail when that
happens.

It uses Stet's look, icons, tabs, menus, dialog, toasts, tooltips, shortcuts, extra/sortable and
extra/undo. It leaves extra/zoomable, because a drag on the cliff aims the rig or moves a knob, and
extra/panes, because the cliff has a fixed shape and takes what room there is. It leaves
extra/data_table too, since the cores are a few pictures to compare, and not rows to sort. A log is
a drawn column with notes between its rows, and ties are a list of sentences. A log isn't a dialog,
since the theory has to stay editable.
