# Reviews

## 2027-01-09, after "Last resort" (aafd1fb)

**No bug found.**

### What was tried

- In Chromium: the ticket's six cases; the evening played at 15× against the same evening skipped;
  double clicks; starting over; the keys in dialogs and lists; the table's search, order and filters as
  packs change; and the look at 1440 and 320 pixels.
- The proved rules, read off the slots and histories of all eight cabinets every seven minutes until
  20:00, with a heatwave, a 95% minimum, a 2% gap, Last resort, a recall, overheated packs and a booked
  blackout all at once. None was broken.
- In the simulation alone: 36 mixes of minimum, gap, power limit and weather; every recall of one or
  two batches (all back within nine hours); three to six recalled and lifted (slots refilled within two
  hours); and runs of 120 days, with no panic.

### For the owner to decide

The spec and the tickets allow each of these, but a user could mind. Each starts paused at 16:30.

1. **A last resort for two can be far from the fullest, or be refused.** This is README.md's open
   question, and it's common. Turn Last resort on. At 17:33 Liu Lei takes 53% and 50% at Qianjiang CBD,
   and leaves 78% and 70% there. At 18:47 Ma Fang is turned away there with a pair at about 23%, though it
   holds 79% and 59%. By midnight a fuller pack is passed over twice, and nine times a rider is turned
   away from two packs of 50% or more. The gap within a pair forbids the fuller choice, but the
   checkbox's hint says only "the fullest there is".
2. **A last resort can leave a rider with less charge.** Turn it on, recall D, and lift the recall at
   17:00. At 17:15 Xu Jing hands in a sound pair at 77% and 78% at Qianjiang CBD, and takes two at 72%.
   It counts as a swap. Should a rider keep packs that are sound and fuller?
3. **"These recalls can't all finish" appears off the screen at 1440×900.** Recall A, B and C. The
   warning starts 911 pixels down, so an operator who doesn't scroll never sees it. README.md says so. It
   fitted until the Last resort checkbox moved the batches down.
4. **"Booked cut until" gives no day.** Book Hubin Road for 17:00 (8 hours), 01:00 (8), 09:00 (7) and
   16:00 (4). At 17:00 its panel says "Booked cut until 20:00", which is 27 hours off and reads as 3.
5. **The letter keys work while the table's filter lists are open.** In "All packs", open Batch and
   press C, as if to pick batch C. That cuts the power at the selected cabinet.

One that the owner has settled does show in an evening with no commands: at 19:50 Qianjiang CBD turns a
rider away while a worn pack rests. In three days that happens 6 times in summer, and 11 in a heatwave.

## 2027-01-09, a second look (c76524b)

**No bug found.** This review went where the one above didn't, and doesn't repeat its five points.

### What was tried

- The site that `stet release` builds, in Chromium with a real clock. Its figures at 23:30 match the
  ticket's, and it logged no errors. At 15×, each of the three tabs keeps 60 frames a second, and a day's
  play barely adds to its memory.
- Keys before any click, with modifiers, and after the focused button is disabled. Slow clicks while the
  clock runs, holding the limit's slider as a booked cut starts, and leaving the page and coming back.
  Clicking, dragging and tapping the zoomed map, and scrolling past the map by touch.
- All three tabs at twelve widths from 320 to 1920, 27 hours into a blackout. No panel overflows.
- In the simulation alone:
  - 150 random series of recalls and lifts at all hours, each left with two batches recalled at most.
    Every one then finished, the slowest in 19 hours.
  - The planner against ordinary cabinets, for four days in 36 mixes of weather, minimum and limit. It
    always makes more swaps, though with every cabinet at 0.6 kW it can also turn more riders away.
  - A blackout booked for each hour of the day, in each weather. Notice never leaves fewer packs ready.
  - 360 days of summer, and of heatwave. Nothing panics, and the least and most worn packs draw closer.

### For the owner to decide

No rule forbids these, but a user could mind. Each starts paused at 16:30.

1. **Two recalls can leave a cabinet with no packs at all, and riders keep going there.** Recall C at
   21:30, and E at 03:30. At 16:30 on day 2 both say "All 48 are back in the vans", with no warning, but
   all twelve of Hubin Road's slots are Empty. It has power, so nobody is sent elsewhere: each rider waits
   ten minutes and is turned away. It's the same on day 5, while East Station holds 8 packs. Over thirty of
   the 150 series ended with an empty cabinet. Should the vans share out the packs that are left, or
   riders pass over an empty cabinet?
2. **A batch's warning moves another batch's Recall button under the pointer.** At 1440×900, Cut all,
   recall C at 18:30, and point at E's Recall at 20:50. At 20:51 C's warning appears, and the pointer is on
   D's. With the clock running, a click then recalls the wrong batch, and nothing asks first. README.md
   guards against this only for the panel's own warning.
3. **Searching "All packs" for a van lists the other van's packs too.** "Van 2" gives 39 rows, though the
   van holds 21. The other 18 are in Van 1, and have a 2 in their number, as P-112 does. "Van 1" gives 28.
4. **The Wear charts' numbers are too small to read on a phone.** At 390 pixels wide their type is under
   6 pixels, and no tip gives the counts.
5. **Tab goes to cabinets that the zoomed map doesn't show.** Zoom in fully, and tab through the cabinets.
   Five of the eight take the focus out of sight, and the map doesn't move to them.
