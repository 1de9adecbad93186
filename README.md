# Swap Console

This is a console for a scooter maker's operations team. It runs eight battery swap cabinets in a
simulated Hangzhou, where 120 riders trade empty packs for full ones. Each minute a planner decides
which packs to charge, how hard, and which to hand out. You can cut the power, change the minimum
charge or recall a batch, and watch how it copes. A second city runs alongside with ordinary cabinets
and the same riders, so that you can see what the planner is worth.

## Running it

It's a web page written in Stet. It has no server, and saves nothing. Stet's pages are experimental,
and this one has been tried only in Chromium.

    stet run --watch    # serves it at http://127.0.0.1:8080, with Node 22.15 or later
    stet prove          # proves the claims
    stet test           # runs the tests, some of them in Chromium

The page opens at 16:30, half an hour before the rush, with its clock running. To see an evening in a
heatwave, do this:

1. Click **Pause**, then **Start over** (the round arrow), and then **Start again**. The clock now
   stands at 16:30.
2. Click **Heatwave**.
3. Click **+1 hour** seven times. At 23:30, the scoreboard above the map has these figures.

| | With the planner | Without it |
|-|-|-|
| Packs ready now | 35 | 32 |
| Swaps today | 372 | 357 |
| Turned away today | 33 | 90 |
| Worn share of packs handed out | 12% | 25% |

Click a cabinet on the map to see its twelve slots, and to limit or cut its power. Click a pack to
learn why it's treated as it is, to follow it, or to make it overheat. For an hour's figures, point at
"Riders each hour", or tab to it and use the arrow keys. "How it works" explains the colors and lists
the keys.

## What is proved, and what is only tested

The brief's three rules are proved for every minute, whatever the operator has set. A last resort is
no exception to them.

- **Every pack is in exactly one slot, scooter or van,** and no slot holds two. No pack appears or
  goes missing.
- **A recalled or overheated pack is never charged or handed out.**
- **A rider who needs two gets two within the allowed gap, or keeps the old pair.** A scooter always
  has as many packs as it had.

The proofs also cover who is served and with what, which cabinet a rider chooses, the limits on
charging, what each command changes, what a van's crew does, and when a recall is said to be stuck.
[The rules](#the-rules) say just which of their lines are proved.

The rest is only tested:

- **How good the planner is.** In three summer days it turns away less than half as many riders as
  ordinary cabinets do, but nothing says that its plans are the best.
- **Time and travel.** The proofs take a rider's count of minutes and the distances along the streets
  as given. They don't say that a rider ever sets off or gives up, that a van ever stops, or that a
  recall finishes.
- **The simulation's details.** Tests cover the opening stock, the forecast's usual demand, the day's
  figures, each cabinet's history, and how fast packs drain, warm, cool and wear.
- **The screen.** Tests read back what it shows, try each control, and measure its layout.

The longest tests start from a drawn city, and check every minute of a day of about ninety-five drawn
commands against a plain model. With the power and terms back to normal, one recall then has to finish
within a day, and the slots have to refill within six hours of its being lifted.

The proofs have these limits too:

- "Start over" replaces both cities, so no rule holds across it. Apart from that, the compiler checks
  that only a passing minute or a command changes a pack. A new way to change one would have to be
  added to that check.
- They say nothing of a minute or a command that stops with an error. Some indexes and sums are checked
  only as the page runs.
- The proof that a command reaches both cities rests on Stet's experimental model of a page.

## The rules

**A rule marked ✓ is proved,** and the others are only tested. They hold in both cities, unless they
name the planner.

A pack is *overheated* at 52 °C or more, and *locked* if it's overheated or recalled. If it isn't
locked, it's *ready* at the minimum charge or above, and *low* below that. It's *worn* from 600 cycles.
A cabinet has *no power* while it's cut or its limit is zero.

### Commands

- ✓ A command reaches the setting, cabinet, batch, pack or booking that it names, in both cities, and
  changes no other.
- ✓ Recalls, cuts by hand and settings stay until the operator changes them. A booking stays until
  it's cancelled or dismissed.
- Starting over goes back to 16:30 on day 1, undoes every command, and stops following a pack. The
  speed, the open cabinet and view, and the booking form stay as they are.

### Where a rider goes

A cabinet is *bare* for a rider if it holds fewer packs than they need, not counting recalled ones. Low
and overheated packs count, and so do those that other riders are coming for. It *could serve* them if
it has a ready pack, or a ready pair within the gap if they need two. It *can spare* their packs if it
could serve them, and has enough ready for everyone already coming or waiting too, including those who
set off earlier in that minute.

- ✓ No rider chooses a bare cabinet, even one with power, while another of their choices isn't bare.
- ✓ Of the choices that this leaves, a rider who sets off goes to the nearest that has power or can
  spare their packs, or else to the nearest. That doesn't count as being turned away.
- A rider who passes over their nearest cabinet counts once as sent elsewhere, there. Its "Latest here"
  says "Chen Yan was sent on to Wulin Square".
- ✓ A rider who's turned away goes to another cabinet that could serve them, if there is one.
- They take the nearest such of the other seven, whether or not it has power. If there's none, they try
  one of their choices at random, or park if their shift is over.
- Riders choose in turn, and only as they set off or give up. So one who's on the way keeps going, even
  if the cabinet becomes bare.
- A scooter goes on running on a locked pack until there's a good one to trade, so no rider is
  stranded. In a blackout, that lasts until the power is back.

### Serving

- ✓ A cabinet hands packs only to the riders who are waiting at it. Each minute they all get a turn,
  longest wait first, and each is served if it could serve them.
- ✓ Nobody gets a pack below the minimum charge, except as a last resort.
- The planner hands out fresher packs first, and ordinary cabinets hand out their fullest.
- A rider who has waited ten minutes and gets nothing is turned away. Each such visit counts.

### The last resort

- ✓ A rider is due a last resort only while "Last resort" is on, and they're unserved after ten minutes.
- ✓ They're offered the fullest pack or pair that the locks and the gap allow, where each pack has at
  least 50%. Fullest goes by exact charge, and a tie goes to the lower slot. So from 100%, 93%, 79% and
  76%, with a gap of 5%, a rider who needs two is offered the last two.
- ✓ They take it just if it does them good: it has more charge than they have, or one of their own packs
  is locked. A pair's charge is its lower pack's. They're turned away only if nothing that's allowed
  would do them good. An ordinary swap has no such test.
- The setting is off when the page opens. It applies at once, also to riders who are already waiting.
- A last resort counts as a swap, and not as turned away, in the day's figures, the charts and a
  booking's row. "Latest here" says "Zhao Yan took P-041 at 68% as a last resort", and names the fuller
  of two first.
- It has no part in which packs count as ready, how they're charged or how riders choose a cabinet.

### Charging

- ✓ A cabinet never draws more than its limit, and draws nothing while it's cut, by hand or by a booking.
- With no power its doors still open, so ready packs are handed out.
- ✓ Each pack in a slot takes exactly the watts shown for it, and no other pack gains charge.
- ✓ A pack is charged only below 40 °C, and charging never overheats it.
- ✓ A cabinet's forecast is at least what the riders already coming need.
- The planner concentrates the power on a few packs, and matches pairs. Fast charge is up to 1200 W. It
  drops to 500 W near 40 °C, and lower if the power runs out. Ordinary cabinets share their power evenly.
- ✓ The label that the planner gives a slot is true, as this table says.

| Label | Its pack | Its power |
|-|-|-|
| Recalled | is recalled | None |
| Overheated | is overheated, and isn't recalled | None |
| Ready | is ready | None |
| Topping up | is ready, and below 40 °C | Up to 500 W |
| Matching | is ready and below 40 °C. Another ready pack is fuller, but no two make a pair | Some, and fuller packs get none |
| Cooling | is low, and at 40 °C or more | None |
| Fast charge | is low, and below 40 °C | Some |
| Slow charge | is low, and below 40 °C | Up to 500 W |
| Queued | is low and below 40 °C, and all of the cabinet's power is in use | None |
| Resting | is low, below 40 °C and worn | None |
| Empty | isn't there | None |

### Resting

- ✓ The planner rests a pack only if its cabinet has a pack ready, and can meet its forecast for three
  hours. To tell, it counts the ready packs. It adds as many of the others, apart from locked and resting
  ones, as three hours at the present limit could bring to the minimum charge. A cut cabinet's limit is
  nothing.
- That count takes the packs nearest to ready first. It ignores heat, so in hot weather it can be too
  hopeful, and it doesn't promise that nobody is turned away.
- The ready packs, and those ahead of this one in the line to charge, must also number at least two
  more than that forecast.
- If a cabinet can spare only some of its worn packs, those at the back of the line rest. One that may
  not rest charges slowly if there's power left, and is Queued if there's none.
- One ready pack is enough, so a worn pack may rest while a rider who needs two is turned away.

### Booked cuts

A booking is for one cabinet or all eight. It starts on an hour or a half hour, and lasts from 30
minutes to 8 hours.

- ✓ It starts the next time after now that the clock shows its time, and lasts as long as was asked. The
  cabinet is cut from its start, up to but not including its end.
- ✓ A cabinet's bookings may touch. One that would overlap is refused whole, naming the first such
  cabinet in the order of the arrows, from Wulin Square. Every other booking is taken.
- ✓ Bookings are listed in order of start and then as booked, and are marked as the table says.
- ✓ While a cabinet prepares, the planner has no pack there Resting or on Slow charge. Every low pack
  below 40 °C is on Fast charge, unless all the power is in use.
- Those fast charges go in the usual order, and their reason names the cabinet's next cut. Matching and
  topping up go on. A cabinet prepares even while it's cut, so its worn packs are then Queued. Ordinary
  cabinets don't prepare.
- A booked cut shows on the map and in the Grid's count. The cabinet's panel says "Booked cut until
  21:00", allowing for bookings that touch, or "Cut off" if it's also cut by hand. While the end is 24
  hours or more away, it adds "on day 2", where midnight belongs to the day that it begins.
- The power buttons and the C key work only on cuts by hand. The limit's slider is disabled in any cut.
- Once a cut has started, its row counts the swaps at its cabinets during it, and the riders turned away
  or sent elsewhere there, in the planner's city.
- A refusal goes when the form is changed, or the cut would no longer overlap.

| It's marked | When | Its button, which removes the row |
|-|-|-|
| Booked | Until three hours before its start | Cancel |
| Preparing | For those three hours, or what's left of them | Cancel |
| Under way | From its start | Cancel, which ends the cut at once |
| Over | From its end | Dismiss |

### Vans and recalls

- A recall locks its batch at once, and is never refused. Riders bring the packs in over the next few
  hours. Lifting it returns them to service at once, wherever they are.
- ✓ When a van stops at a cabinet, its crew collects every recalled pack and fills every slot, as far as
  its racks and spares allow. They never put a locked pack in a slot, and take a pack with 35% or more
  only if it's recalled.
- ✓ A recalled pack that has reached a van stays there until the recall is lifted.
- Vans go where they're needed, and the planner's carry worn packs from busy cabinets to quiet ones.
  Packs change hands only where both holders are drawn.
- If the good packs or the vans' racks run out, recalls stall until one is lifted. The vans don't share
  out the packs that are left, so a cabinet can stay bare until then.
- ✓ Each recalled batch has its own *wait*. It starts at the recall, starts again just when the batch's
  count in vans rises, and ends when the recall is lifted.
- ✓ Each warning in the table is due exactly when it says, with the right numbers.
- The warnings are about the planner's city, and change nothing in it. Each shows in the same minute
  whether time runs or is skipped.
- A healthy recall can show a wait too, while its last few packs are on scooters that are parked or have
  charge left.

| The panel of batches says | Just when |
|-|-|
| "These recalls can't all finish: 144 packs are recalled, and the vans hold 120.", once | More packs are recalled than the vans have racks |
| "None has reached a van for 1 hour", in a batch's row | The batch has waited 60 minutes or more, and isn't all in the vans. The hours are rounded down |
| "No cabinet has a pack ready to trade.", in the same row | The row has the line above, some of its packs are on scooters, and not one pack is ready in any cabinet |

### The screen

- The page fits at widths from 320 pixels up. Booking and "Last resort" work by keyboard.
- No letter key acts while a dialog or one of the lists in "All packs" is open, wherever the focus is.
- Beside each ring on the map are its name, "No power" if it has none, and its queue. Riders, vans and
  the followed pack's marker pass under these, so nothing hides them or the count.
- The reason that a slot gives in words is true, and a tip that's open keeps up with the clock.
- The bookings are between the map and the charts, or after the cabinet in one column. They don't move
  the batches at 1440×900, where all six fit on the screen with one recalled, warnings and all.
- Neither passing time nor its own click moves a Recall or Lift button within its panel. So a recalled
  batch's row, which is tinted, keeps room for both of its warnings until the recall is lifted.
- Above 960 pixels wide, the page keeps room at its foot for all six to be recalled, so that a lift
  doesn't scroll it.
- The hint for "Last resort" says just "the fullest there is, from 50%", with no word of the exceptions.

### What the owner has settled

The brief left most of these rules open, and they were decided in building it. The owner has confirmed
those on riding with a locked pack, the warnings of a stuck recall, what lets a pack rest, which pair is
a last resort, a pair's charge, the hint, and the room in a recalled row.

## Known limits

- The map, the riders and the packs' physics are plausible inventions, and not measurements.
- Searching "All packs" for a van lists some of the other van's packs too. "Van 2" also finds those in
  Van 1 that have a 2 in their number.
- On a phone, the Wear charts' numbers are too small to read, and no tip gives the counts.
- On the zoomed map, Tab goes to cabinets that are out of sight, and the map doesn't move to them.
- The warning that recalls can't all finish is below the rows, so at 1440×900 you have to scroll to it.
- In one column, lifting a recall scrolls the page if you're at its very end.

## The code

| In site/src | What's there |
|-|-|
| rules/ | Packs, who holds them, and the planner. Only `Fleet` can change a pack, and it refuses what breaks a rule |
| city/city.stet | The minute and its claims. Its parts are power, routing, serving and van_stops |
| The rest of city/ | Streets, riders, vans, commands, booked cuts, the day's figures, and the recalls' clocks and warnings |
| console.stet | The page's state and its clock |
| views/ | What's drawn, with each part's styles and page tests beside it |
| helpers.tests | The steps that the page tests share |

A `spec fn`, and the model in city/minute_model.tests, may look like the code that they check. Keep them
apart, since one slip would otherwise change both.

The page uses Stet's look, data table, zoomable, tabs, dialog, toasts, tooltips, shortcuts and
icons. It leaves out panes, since the columns have to stack on a phone, and combobox, since there
are only eight cabinets and the table has its own search. The bookings are a plain list and not a
data table, since each row is a phrase and their order is fixed. Stet has no part for charts here, so
those are plain SVG.
