# Reviews

## 2027-01-09, after "Last resort" (aafd1fb)

**No bug found.**

### What was tried

- In Chromium: the ticket's six cases; the evening played at 15× against the same evening skipped;
  double clicks; starting over; the keys in dialogs and lists; the table's search, order and filters as
  packs change; and the look at 1440 and 320 pixels.
- The proved rules, read off the slots and histories of all eight cabinets every seven minutes until
  20:00, with a heatwave, a 95% minimum, a 2% gap, Last resort, a recall, overheated packs and a booked
  blackout all at once. None was broken.
- In the simulation alone: 36 mixes of minimum, gap, power limit and weather; every recall of one or
  two batches (all back within nine hours); three to six recalled and lifted (slots refilled within two
  hours); and runs of 120 days, with no panic.

### For the owner to decide

The spec and the tickets allow each of these, but a user could mind. Each starts paused at 16:30.

1. **A last resort for two can be far from the fullest, or be refused.** This is README.md's open
   question, and it's common. Turn Last resort on. At 17:33 Liu Lei takes 53% and 50% at Qianjiang CBD,
   and leaves 78% and 70% there. At 18:47 Ma Fang is turned away there with a pair at about 23%, though it
   holds 79% and 59%. By midnight a fuller pack is passed over twice, and nine times a rider is turned
   away from two packs of 50% or more. The gap within a pair forbids the fuller choice, but the
   checkbox's hint says only "the fullest there is".
2. **A last resort can leave a rider with less charge.** Turn it on, recall D, and lift the recall at
   17:00. At 17:15 Xu Jing hands in a sound pair at 77% and 78% at Qianjiang CBD, and takes two at 72%.
   It counts as a swap. Should a rider keep packs that are sound and fuller?
3. **"These recalls can't all finish" appears off the screen at 1440×900.** Recall A, B and C. The
   warning starts 911 pixels down, so an operator who doesn't scroll never sees it. README.md says so. It
   fitted until the Last resort checkbox moved the batches down.
4. **"Booked cut until" gives no day.** Book Hubin Road for 17:00 (8 hours), 01:00 (8), 09:00 (7) and
   16:00 (4). At 17:00 its panel says "Booked cut until 20:00", which is 27 hours off and reads as 3.
5. **The letter keys work while the table's filter lists are open.** In "All packs", open Batch and
   press C, as if to pick batch C. That cuts the power at the selected cabinet.

One that the owner has settled does show in an evening with no commands: at 19:50 Qianjiang CBD turns a
rider away while a worn pack rests. In three days that happens 6 times in summer, and 11 in a heatwave.
