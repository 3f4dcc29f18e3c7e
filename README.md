# The Seam That Vanished

This is a geology puzzle on a web page, for anyone who likes working out what happened to rock. The
miners' gold seam has ended at a wall of different stone, and you have a few boreholes and one
tunnel with which to find it again.

1. **Drill** from the surface or the old tunnel. Each core is a narrow window on the real rock.
   Press a core in the tray to read its log, and tie it to a second core to read off a slip or a
   dip.
2. **Explain** the cores by stacking up tilts, folds, faults, erosion, floods and dikes. Your theory
   is the pale rock, and a red edge shows where a core disagrees with it. Set an event by its
   sliders or its knobs on the cliff, and drag it up or down the list to change the order.
3. **Tunnel** to a spot where your theory puts the seam. Then the whole cliff is revealed, you earn
   up to three stars, and you can replay what really happened.

Each of the six chapters brings in a new idea, and makes new cliffs on request.

## Run it

It's written in Stet, whose pages are experimental, and it has been tried only in Chromium.

    stet run --watch    # serves it at http://127.0.0.1:8080, and needs Node 22.15 or later
    stet test           # runs the tests, for which the page needs Chromium
    stet prove          # proves the claims
    stet release        # writes the site to site/dist

## Win your first cliff

Start the page, and open <http://127.0.0.1:8080/?chapter=wall&cliff=3>. If you've played that cliff
before, use a private window, since the browser remembers your game.

1. Press "Drill here". The core meets the gold 44 m lower than the old tunnel, so the rock east of
   the wall has dropped.
2. Press "Explain the cores", and then "Fault".
3. Move the "Lean" and "Slip" sliders until the fault reads "at 211 m, leans 24° east, east down
   44 m". The arrow keys move a slider one notch at a time. The fit to the cores is now 100%.
4. Press "Plan the tunnel", "Dig the final tunnel" and "Dig".

The page says "Gold, just where you said!", and you have all three stars.

## The rules, and what is proved

Each rule is given once below. A rule that's proved holds for every input, and one that's only
tested has been tried on examples. The proofs have three gaps in common:

- They are about the rules' own functions. It's only tested that the page gives those the right
  things, and shows what comes back.
- They take the saved game as they find it. [Limits](#limits) has the cases where it can be lost.
- They don't show that nothing panics.

A *history* is a list of events, either the cliff's real one or your theory. *Lost seam* is gold
that's more than 8 m above or below the old tunnel, or beyond an end of it and more than 8 m from
that end. A *target* is a spot that the page offers for the final tunnel. A game's *reach* is how
far that tunnel can go from the wall, which is 80 m in a usual game and 50 m in a hard one.

### The rock

These are proved:

- Events apply in order, and each acts on just what the ones before it left. None makes gold.
- Tilts, folds and faults move rock without losing or making any. Tilts and folds move it straight
  up or down, and leave the shaft still. A fault moves only its east side, up or down by just its
  slip. No tilt or plane goes the wrong way.
- Erosion takes just what's above its surface. A flood fills just the open space, with pebbles below
  its level and chalk above. A dike replaces just the rock within 5 m east or west of its plane.
- Each pixel of a history's picture has the color of the rock that the whole history leaves there,
  or that color in shade.

These are only tested:

- Every history starts from the same old beds, and today's hills are carved last. You don't have to
  guess either.
- The beds' heights, the angles, and the shapes of folds and worn ground have the right measures.
- Each rock has its own color, which is the same on the cliff as in the key. Pebble bed is lilac.

### The cliffs

These are proved of every cliff, since the generator checks each history that it invents as the page
runs, and throws out any that fails:

- The old tunnel is in the seam, and ends at a wall of other stone.
- In every game, hard or usual, the real history has a target underground and within reach, and a
  tunnel to it strikes.
- A cliff's events come in one of its chapter's orders, and each leaves a trace. If any one is left
  out, under 98% of the cliff is right.

These are only tested:

- The generator finds such a history. It would panic after 10,000 failures.
- Your sliders can be set to the real history.
- A chapter and a seed always mean the same cliff, in a hard game as in a usual one. The tests
  compare 61 cliffs in each chapter, and three cores from each, with a record.

### Boreholes and cores

These are proved:

- Every sample of every core is the rock that the real history leaves at that spot, so two cores
  agree in any half-meter cell that they share.
- Each hole has a core from its collar to its tip. That's an unbroken chain of cells with no
  diagonal steps, and the straight line between its end cells touches every one.
- A game never has more holes than it's allowed, or two along the same route. A hole can't be taken
  back, and neither drilling nor digging changes the history or the earlier cores.

These are only tested:

- The six chapters allow 3, 4, 4, 5, 5 and 6 holes in a usual game.
- A hole's collar and tip are where the rig puts them. Three cores are given, which run down the
  shaft, along the old tunnel and into the wall.
- Two holes that cross do share a cell, and on the canvas neither core covers the other.

### Your theory

It's proved that Fine-tune never lowers the fit, and that it keeps the events' kinds and order. If
every core matched before, they all still do.

These are only tested:

- A theory has up to eight events, which apply in the order of the list on the page. Their words and
  knobs agree with the rock.
- The fit is the average of how much of each core the theory has right.
- Fine-tune is offered from a fit of 70%, it helps, and the tunnel waits for it. It sees only the
  cores, so it may get less of the cliff right.

### The tunnel and the stars

These are proved:

- The miners dig only within reach, and only to where your theory has lost seam, so finding gold
  with a drill isn't enough. After the tunnel, nothing changes the holes, the theory or the tunnel.
- The first star is for a strike. A tunnel strikes just when it meets gold that counts on its way or
  within 3 m of its end, looking every half meter. Only real lost seam can count.
- The second star takes 90% of the samples in every core, and the third takes 90% of the cliff. Both
  are judged on the theory that you dug on.
- With the real history as your theory, any target earns all three stars.
- A worse game never lowers a chapter's best.

These are only tested:

- The targets cover the whole middle of the theory's lost seam, as far as it's within reach.
- Lost seam counts just when a fault has carried it away from the wall, or it runs unbroken to one
  of the real history's targets in a usual game, as it can behind a dike. So the tail of the miners'
  own seam doesn't count.
- The share of the cliff that a theory has right is measured by a sample every 3 m.
- The page asks before it digs, and hard and usual games alike count toward a chapter's best.

### Hard games

These are proved:

- A hard game is allowed one hole fewer than its chapter's usual. No move gives it more, or a tunnel
  beyond its reach, whichever kind of game the tab asked for.
- A game's first hole or tunnel fixes whether it's hard, and a theory doesn't. Until then, it's
  whichever was asked for.
- A cliff whose real history has no target within 50 m is never hard.

These are only tested:

- A hard game's address ends in `&hard=1`, and any other value asks for a usual game. If the address
  disagrees with the game, it's put right. The heading, the ring and the page's words follow the
  game.
- If a cliff can't be hard, `&hard=1` opens it as a usual game, and the page says so.
- "Hard cliff" opens a random cliff of the chapter that can be hard, as a hard game. "New cliff"
  opens one as a usual game, and "Another like this" as the same kind as the last. None of them
  picks the cliff that's open, or one that's already fixed the other way.
- "Chapters" and "Next chapter" open a hard game only if it's already fixed as hard.
- A save from before there were hard games is a usual one, unless it has only a theory and so isn't
  fixed yet.

### Saved games and links

These are proved:

- A move is made if, and only if, the saved game allows it. So if another tab has fixed the game
  unseen, the move is judged as the game was fixed.
- An edit or a tunnel is refused if the saved theory isn't the one that it was planned on.
- A save that keeps the rules comes back with the same holes and tunnel.

These are only tested:

- A cliff has one game and one theory, which are saved in the browser and last across reloads and
  tabs. The page saves a game only by moves, and a finished one keeps its stars.
- The page says so when it refuses an edit or a tunnel because another tab has changed the theory or
  made the game hard.
- The address names the cliff, so it can be shared.

### Logs and ties

A log has a row for each stretch of one rock along a core's center line. A *contact* is at the first
sample of each row after the first.

These are proved:

- A log's rows run from the first sample to the last with no gap or overlap, in samples or in depth.
  Each begins and ends in its own rock, which isn't the next row's, and all gold is in rows of gold.
- At each contact, the core really goes from the one rock to the other. In a borehole's log, the
  real history agrees at every contact, and "Fault" always marks a real fault.
- The search for where your theory has a contact's rocks meet finds the nearest place straight above
  or below, and the higher of two as near. It looks every half meter from the cliff's foot to 240 m
  up, even where the hills are lower.
- Each tie joins two ordinary contacts of the same rocks, one from each core, and every such pair
  has a tie.
- Opening, tying and closing a log never touch what's saved.

These are only tested:

- Depth is the straight distance from the first sample. Thickness runs to the next row's depth, or
  the last sample's, and it's the difference of the depths as they're shown, so the figures add up.
- A stretch has its row however thin it is, unless it's one of a slanted core's flickers. Working
  from the start, a stretch under 2 m thick with the same rock before and after it becomes part of
  that rock, unless it's gold. One that has taken in a flicker can then be merged in the same way.
- A contact is ordinary between old beds that are neighbors, or between pebble bed and chalk. It's a
  "Fault" between other old beds, "Erosion or a fault" between an old bed and pebble bed or chalk,
  and a "Dike" beside basalt. No contact is left out, and the given cores keep a borehole's rules.
- Your theory agrees at an ordinary contact if it has those rocks meet within 1 m, in any direction.
  Otherwise the log gives what the search found. Two rocks meet halfway between neighboring samples,
  so a sliver of theory that's thinner than half a meter can be missed.
- A tie has a line on the cliff and figures in a list, and no pair has two. If its ends are under
  5 m apart east to west, it gives only their difference in height.
- Ties go when the log closes or another core's opens, and opening another cliff closes the log.
- The tray's "Missing" and "Repeated" notes follow the log, and a core's spoken list names every row
  in order, basalt included.
- For the "Repeated" note alone, a row under 2 m thick doesn't count, even of gold, unless one of
  its own contacts is marked "Fault" or "Erosion or a fault". Rows of one rock that are then
  neighbors are one bed, as they are across a dike.
- Both rules about 2 m go by the depths before rounding, so a row that's shown as 2.0 m can be just
  under.
- Logs, ties, notes and spoken lists depend only on the cores and your theory, and tell nothing else
  of the hidden rock. A log gets no further than the bit has, and reading it changes no hole, theory
  or score.

### The page, in any window

Nothing here is proved. These are only tested, as are the replay, the caption, the controls, and
where the canvas and the tray put their pictures:

- An open log leaves the cliff in view and the theory editable, and on an upright phone the cliff
  stays in sight without a log too. But the cliff scrolls away in an upright window under 420 pixels
  high, which leaves room for the verdict. It also does in a window on its side under 480 pixels
  wide, where the log is never beside it.
- When the verdict appears, its heading and all three stars are in sight, however the page was
  scrolled. That's so after a reload or Back too.
- Whatever has just taken the focus is in sight, and never behind the cliff. Adding an event scrolls
  to its sliders, and if that hides its button, the first slider takes the focus.
- From 320 pixels up, either way round and with or without a log, every control fits its panel with
  its words whole, and the page never scrolls sideways.
- In those windows, the cliff's labels and the scale's numbers are whole and clear of each other.
  They go on top of lines and knobs, and each steps aside from those before it: the scale, "shaft",
  "old tunnel", and then the rest. Core letters cover neither them nor each other.
- "The seam ends here" stays above the wall, and has a line to it. "real" and "your theory" are left
  out when their side of the curtain is too narrow for them.
- Where the numbers along the foot would run together, as beside a log on a small phone, only the
  hundreds have one.
- At any size, the caption doesn't hide the rig, and no rock is alone on a line of the key.

## Limits

- **In a rare cliff, the lost seam still touches the old one.** Of the first 8,000 in each chapter,
  three do. In chapter 6's cliff 5960, erosion has only worn the seam thin, so a tunnel straight on
  strikes. In chapter 3's cliffs 5954 and 6178, the fault has left one against the other. They stay,
  since throwing them out would change the rock under their saves and links.
- **A sliver of lost seam that no fault carried off can miss.** In chapter 5's cliff 8, a tunnel to
  13 m east and 3 m down from the wall ends in gold behind the dike, and isn't a strike.
- **About one cliff in seven can't be hard.** Its targets are all too far off, and the rock can't
  change to suit the game.
- **Games are saved together,** as one value, and a browser has no lock on that. So if two tabs save
  within about 5 ms, one move is lost, even if they're on different cliffs. And if one game is
  damaged, they all start afresh.
- **A tab from before there were hard games doesn't know of them.** If one is still open and saves a
  move, every saved game becomes a usual one.
- **The star for the cores needs no borehole.** With none drilled, the three given cores earn it.
- **A core can't always settle whether a bed is repeated.** A hole that grazes a contact can still
  get a false note, and a thin true repeat can go unnoted.
- **Nothing stops someone who wants to cheat,** since the answer is worked out in the browser.

## The code

The program is in site/src, and starts at app.stet.

- `geology/` works out the rock that a history leaves at a point.
- `game/` has the rules, with no vars or views. generator.stet invents a mine, expedition.stet is
  one game in it, and progress.stet is what's saved of that. log.stet has a log's rows, contact.stet
  its contacts, and beds.stet the tray's notes.
- `art/` paints the canvas. scene.stet says what's drawn and in what order, and lettering.stet
  measures, places and writes the words.
- `state/` has the vars. address.stet reads and writes the address, and session.stet makes every
  change to what's saved.
- `views/` has the markup. Its styles are mostly in site/style.css, which ends with the three
  layouts: large, upright and sideways.

The claims are in `geology/` and `game/`, but for those in art/raster.stet and state/logbook.stet.
Spec functions and the tests' slow models are kept apart from the code that they check, however
alike they look, so that one slip can't change both.

A file's tests are beside it. The page's tests share helpers.tests, and the rules' tests share
geology/places.tests and game/specimens.tests. A saved game names its cliff by a seed, so a change
to the generator, the rock or the holes changes what's under people's saved games and links.
game/seeds.tests has the record that fails when that happens.

It uses Stet's look, icons, tabs, menus, dialog, toasts, tooltips, shortcuts, extra/sortable and
extra/undo. It leaves extra/zoomable, because a drag on the cliff aims the rig or moves a knob, and
extra/panes, because the cliff has a fixed shape and takes what room there is. It leaves
extra/data_table too, since the cores are a few pictures to compare, and not rows to sort. A log is
a drawn column with notes between its rows, and ties are a list of sentences. A log isn't a dialog,
since the theory has to stay editable.
