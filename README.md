# Swap Console

A console over eight scooter battery swap cabinets in a simulated Hangzhou. 120 riders trade empty
packs for full ones, and each minute a planner decides which packs to charge, how hard, and which to
hand out. A second city runs alongside with ordinary cabinets, the same riders and the same
commands, so that you can see what the planner is worth.

It's a web page with no server, written in Stet. Stet's pages are experimental, and this one has
been tried only in Chromium.

    stet run --watch    # serves it at http://127.0.0.1:8080, with Node 22.15 or later
    stet prove          # proves the claims
    stet test           # runs the tests, some of them in Chromium

## Using it

The page opens at 16:30, half an hour before the rush, and saves nothing.

- Click a cabinet on the map to see its twelve slots, and to limit or cut its power.
- Beside each ring are its name, "No power" if it has none, and its queue. Riders, vans and the
  followed pack's marker pass under these, so nothing on the map hides them or the count.
- Click a pack to learn why it's being treated as it is, to follow it, or to make it overheat.
- Change the minimum charge, the gap allowed within a pair, or the weather.
- Recall a batch. Its packs are locked at once, riders bring them in over the next few hours, and
  the vans collect them. They stay locked until you lift the recall.

"How it works" explains the colors and lists the keys.

## The rules

These are proved, for every input:

- **Every pack is in exactly one slot, scooter or van,** and no slot, bay or rack holds two.
- **A recalled or overheated pack is never charged or handed out.** Overheated means 52 °C or more.
  This is proved of each charge and each swap, and also of a whole minute of the city.
- **A rider who needs two gets two within the allowed gap, or keeps the old pair.** Every pack
  that's handed out has the minimum charge, and a swap changes no other rider's packs.
- A cabinet that holds a suitable pack or pair always finds it.
- A pack is charged only below 40 °C, and charging never overheats it.
- A cabinet never draws more than the limit that it's given.
- **A pack rests only if its cabinet has a pack ready, and can cover the next three hours** without
  any that are resting, by the count under "When a worn pack rests".

The proofs of the gap, the minimum, the limit and resting are about one swap, one charge or one plan.
That the city passes in the operator's current settings and its forecast is only tested, by checking
every minute of runs with generated commands.

These are only tested:

- The planner concentrates power, matches pairs and rests the worn packs that it can spare. In the
  test's three summer days it turns away less than half as many riders as ordinary cabinets do, but
  nothing says that its plans are the best.
- A recalled batch comes back, and the vans refill the slots and rotate worn packs.
- How riders behave, and what the page shows. The map's labels are measured at 1440 and 390 pixels
  wide, with all eight cabinets cut and queued.

## When a worn pack rests

A worn pack that's below the minimum charge rests only if all of these hold:

- The ready packs, and those ahead of it in the line to charge, number at least two more than the
  need that the cabinet expects in the next three hours.
- The cabinet has a pack ready.
- The cabinet can meet that need. Count its ready packs. Add as many of the others, apart from
  locked and resting ones, as three hours at its present limit could bring to the minimum charge,
  nearest to ready first. A cut cabinet's limit is nothing. The count must be at least the need.

**This sum ignores heat.** It counts a pack that's still cooling, and doesn't allow for charging that
slows as a pack warms, so in hot weather it can be too hopeful.

If a cabinet can spare some of its worn packs but not all, those at the back of the line rest. One
that may not rest charges slowly if there's power left, and is Queued if there's none.

## Decisions where the brief was silent

- The map, the riders and the packs' physics are plausible inventions, and not measurements.
- A cut stops charging, but the doors still open, so packs that are ready can be handed out.
- A rider waits ten minutes, and then tries another cabinet, or parks if none is stocked and their
  shift is over. Each such visit counts as turned away.
- A recalled pack stays on its scooter until there's a good one to trade it for. If so many batches
  are recalled that the good packs or the vans' racks run out, the recall stalls until one is lifted.
- Lifting a recall returns the batch to service at once, wherever its packs are.
- A pack is worn from 600 cycles. Vans carry worn packs from busy cabinets to quiet ones.

## The code

| In site/src | What's there |
|-|-|
| rules/ | Packs, who holds them, and the planner. Only `Fleet` can change a pack, and it refuses what breaks a rule |
| city/ | The simulation: streets, riders, vans and the day's figures |
| console.stet | The page's state and its clock |
| views/ | What's drawn, with each part's styles and page tests beside it |

The page uses Stet's look, data table, zoomable, tabs, dialog, toasts, tooltips, shortcuts and
icons. It leaves out panes, since the columns have to stack on a phone, and combobox, since there
are only eight cabinets and the table has its own search. Stet has no part for charts here, so
those are plain SVG.
