# The Seam That Vanished

A geology puzzle on a web page. The miners' gold seam has ended at a wall of different stone, and
you have a few boreholes and one tunnel with which to find it again.

1. **Drill** from the surface or the old tunnel. Each core is a narrow window on the real rock.
2. **Explain** the cores by stacking up tilts, folds, faults, erosion, floods and dikes. Your theory
   is the pale rock, and a red edge shows where a core disagrees with it. Set an event by its
   sliders or its knobs on the cliff, and drag it up or down the list to change the order. Once the
   fit is 70%, Fine-tune can polish the numbers.
3. **Tunnel** to a spot where your theory puts the seam. Then the whole cliff is revealed, and you
   can replay what really happened.

There's a star for striking the seam, one for matching every core to 90%, and one for having 90% of
the cliff right. Each of the six chapters makes new cliffs on request, and a cliff's address can be
shared. Games are saved in the browser.

It's written in Stet, whose pages are experimental. It has been tried only in Chromium.

    stet run --watch    # serves it at http://127.0.0.1:8080, and needs Node 22.15 or later
    stet test           # runs the tests, for which the page needs Chromium
    stet prove          # proves the claims
    stet release        # writes the site to site/dist

## The rules that it keeps

The proofs cover every call that returns. They don't show that nothing panics.

| Rule | Proved | Only tested |
|-|-|-|
| **Every core is cut from the same history.** | Every sample of every core is the rock that the mine's history leaves at that spot. Drilling and digging change neither the history nor the earlier cores. | That the canvas and the tray draw those rocks in those places. |
| **Crossing boreholes agree.** | Two cores show the same rock in any half-meter cell that they share. A borehole is an unbroken chain of cells from end to end, with no diagonal steps. | That two chains which cross do share a cell, and that a chain keeps to its line. |
| **Events apply in order, and only to rock that exists.** | Each event acts on just what the ones before it left. Tilts, folds and faults move rock without losing or making any. Erosion takes only what's above its surface, a flood fills only open space, a dike replaces only rock, and nothing makes gold. | How far each event moves the rock, where its surfaces lie, and that the list on the page is the order that's used. |
| **The lost seam is within reach.** | In every mine, the old tunnel is in the seam and ends at other stone, and there's lost seam underground within 80 m of that wall. The real history matches every core, the miners will dig where it says, and that tunnel strikes. | That the generator finds such a history. It checks each one that it invents, and would panic after 10,000 failures. Also that the player's dials can be set to it, and that a wrong tunnel misses. |
| **A few holes, and one tunnel.** | An expedition never has more holes than it's allowed, and can't drill or dig after its tunnel. | That this holds across reloads and tabs, and that the theory is frozen afterward. |
| **Fine-tune does no harm.** | It never lowers the fit, and keeps the events' kinds and order. | That it helps. |

A core's agreement is proved to be 100% just when every sample matches. The other percentages, the
stars, the notes on missing and repeated beds, and all the controls are only tested.

## What I decided

- The old beds are the same in every cliff, and today's hills are carved last. Neither is a guess.
- Tilts and folds shear the rock up and down about the shaft, and a fault moves its east side. So
  the part that the player knows stays still while they work.
- The miners dig only to where the theory has seam, so finding gold with a drill isn't enough. The
  tunnel strikes if it meets the lost seam on its way, or within 3 m of its end.
- A hole that has been drilled can't be taken back, or drilled again. A theory has up to 8 events.
- The answer is worked out in the browser, so nothing stops someone who wants to cheat.

## The code

In site/src, `geology/` works out the rock, and `game/` has the mine, the cores and the scoring.
Those two have no vars or views, and hold all the claims. `art/` paints, `state/` has the vars and
what's saved, and `views/` has the markup. A saved game names its cliff by a seed, so a change to the
generator changes the cliffs under people's saved games and links.

It uses Stet's look, icons, tabs, menus, dialog, toasts, tooltips, shortcuts, extra/sortable and
extra/undo. It leaves extra/zoomable, because a drag on the cliff aims the rig or moves a knob, and
extra/panes, because the cliff has a fixed shape and takes what room there is. It leaves
extra/data_table too, since the cores are a few pictures to compare, and not rows to sort.
