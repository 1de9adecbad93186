# Swap Console

A console over eight scooter battery swap cabinets in a simulated Hangzhou. 120 riders trade empty
packs for full ones, and each minute a planner decides which packs to charge, how hard, and which to
hand out. A second city runs alongside with ordinary cabinets, the same riders and the same
commands, so that you can see what the planner is worth.

It's a web page with no server, written in Stet. Stet's pages are experimental, and this one has
been tried only in Chromium.

    stet run --watch    # serves it at http://127.0.0.1:8080, with Node 22.15 or later
    stet prove          # proves the claims
    stet test           # runs the tests, some of them in Chromium

## Using it

The page opens at 16:30, half an hour before the rush, and saves nothing.

- Click a cabinet on the map to see its twelve slots, and to limit or cut its power.
- Beside each ring are its name, "No power" if it has none, and its queue. Riders, vans and the
  followed pack's marker pass under these, so nothing on the map hides them or the count.
- Click a pack to learn why it's being treated as it is, to follow it, or to make it overheat.
- Point at "Riders each hour" for an hour's figures, or tab to it and use the arrow keys.
- Book a power cut ahead, in the panel under the map, and watch the planner get ready for it (see
  "Booked cuts").
- Change the minimum charge, the gap allowed within a pair, or the weather.
- Turn on "Last resort", so that a rider who's about to give up takes a pack below the minimum (see
  "The last resort").
- Recall a batch. Its packs are locked at once, riders bring them in over the next few hours, and
  the vans collect them. They stay locked until you lift the recall. The panel of batches warns you
  if it's stuck (see "When a recall is stuck").

"How it works" explains the colors, the last resort, the cuts, bare cabinets and the warnings, and
lists the keys. No letter key acts while the Batch, State or Columns list in "All packs" is open,
wherever the focus is.

## The rules

### Proved

These hold in every minute, whatever the operator has set. A pack is *overheated* at 52 °C or more,
and *locked* if it's overheated or recalled. If it isn't locked, it's *ready* at the minimum charge or
above, and *low* below that.

**Packs and riders**

- **Every pack is in exactly one slot, scooter or van,** and no slot holds two. No pack appears or
  goes missing.
- **A recalled or overheated pack is never charged or handed out,** even as a last resort.
- **A rider who needs two gets two within the allowed gap, or keeps the old pair,** even as a last
  resort. A scooter always has as many packs as it had.
- **Nobody gets a pack below the minimum charge unless Last resort is on and they've waited their ten
  minutes. Nobody gets one below 50% as a last resort.**
- A cabinet hands packs only to the riders who are waiting at it. Each minute they all get a turn,
  longest wait first. A rider is served if it has a ready pack, or a ready pair within the gap if
  they need two.
- With Last resort on, a rider who's still unserved after ten minutes gets the fullest pack or pair
  that the rules above allow, if there is one and it does them good. A tie goes to the lower slot.
- **A last resort never leaves a rider with less charge, unless it rids them of a recalled or
  overheated pack.** A pair's charge is that of its lower pack. A rider who's due one is turned away
  only if no pack or pair that the rules allow would do them good.
- **No rider chooses a bare cabinet while one of their other choices isn't bare,** on setting off or
  after giving up. A cabinet is *bare* if it holds fewer packs than they need, not counting recalled
  ones.
- Of the choices that this leaves, a rider who sets off to swap is sent to the nearest that has power
  or can spare their packs, or else to the nearest. That doesn't count as being turned away.
- A rider who's turned away is sent to another cabinet that could serve them, if there is one.

**Charging**

- **A cabinet never draws more than its limit, and draws nothing while it's cut,** by hand or by a
  booking.
- Each pack in a slot takes exactly the watts shown for it, and no other pack gains charge.
- A pack is charged only below 40 °C, and charging never overheats it.
- A worn pack rests only if its cabinet has a pack ready, and the packs that aren't resting can meet
  its forecast for three hours. The forecast is at least what the riders already coming need. The
  count ignores heat, so it doesn't promise that nobody is turned away (see "When a worn pack rests").
- For three hours before a booked cut, the planner has no pack there Resting or on Slow charge. Every
  low pack below 40 °C is on Fast charge, unless all the power is in use.
- The label that the planner gives a slot is true of its pack:

| Label | Its pack | Its power |
|-|-|-|
| Recalled | is recalled | None |
| Overheated | is overheated, and isn't recalled | None |
| Ready | is ready | None |
| Topping up | is ready, and below 40 °C | Up to 500 W |
| Matching | is ready and below 40 °C. Another ready pack is fuller, but no two make a pair | Some, and fuller packs get none |
| Cooling | is low, and at 40 °C or more | None |
| Fast charge | is low, and below 40 °C | Some. How much is only tested |
| Slow charge | is low, and below 40 °C | Up to 500 W |
| Queued | is low and below 40 °C, and all of the cabinet's power is in use | None |
| Resting | is low, below 40 °C and worn | None |
| Empty | isn't there | None |

**The operator's commands**

- **A command reaches the setting, cabinet, batch, pack or booking that it names,** in both cities,
  and changes no other.
- Recalls, cuts by hand and settings stay until the operator changes them. A booking stays until it's
  cancelled or dismissed.
- A booked cut starts the next time that the clock shows its time, and lasts as long as was asked.
  Bookings are kept in order, and marked as "Booked cuts" says.
- A booking that would overlap another at one of its cabinets is refused whole, naming the first such
  cabinet. Every other booking is taken.

**Vans and recalls**

- When a van stops at a cabinet, its crew collects every recalled pack and fills every slot, as far as
  its racks and spares allow. They never put a locked pack in a slot, and take a pack with 35% or
  more only if it's recalled.
- A recalled pack that has reached a van stays there until the recall is lifted.
- **Each warning of a stuck recall is due exactly when "When a recall is stuck" says,** with the right
  numbers. A batch's wait starts at its recall, and restarts only when one of its own packs reaches a
  van.

### Where the proofs stop

- **Time and travel are only tested.** The proofs take a rider's count of minutes and the distances
  along the streets as given. They don't say that a rider ever sets off or gives up, that a van ever
  stops at a cabinet, or that a recall finishes.
- **The screen is only tested:** that it shows the right values, and that each control gives the right
  command.
- "Start over" replaces both cities, so no rule holds across it. Apart from that, the compiler checks
  that only a passing minute or a command changes a pack. A new way to change one would have to be
  added to that check.
- The proofs say nothing of a minute or a command that stops with an error. Some indexes and sums are
  checked only as the page runs.
- The proof that a command reaches both cities rests on Stet's experimental model of a page.

### Only tested

- The planner concentrates power, matches pairs and rests the worn packs that it can spare. That
  covers which low packs charge fast or slowly, and the margin of two packs before one rests. In the
  test's three summer days it turns away less than half as many riders as ordinary cabinets do, but
  nothing says that its plans are the best.
- Fast charge is up to 1200 W. Near 40 °C it drops to 500 W, and it gets less if the power runs out.
- The planner hands out fresher packs first. Ordinary cabinets share their power evenly, and hand out
  their fullest.
- A booking's counts, the time and day in "Booked cut until", and which cut a fast charge's reason
  names. While a cabinet prepares, the order of its fast charges, and that matching and topping up go on.
- Each rider who sets off has a cabinet chosen in turn, and one who's sent on is noted once, at their
  nearest cabinet. Nothing but setting off or giving up changes a rider's cabinet, even if it becomes
  bare. One who gives up during a shift, with nothing stocked, may try any of the choices that are left.
- With no bookings and power everywhere, the evening's figures are what they were before cuts could
  be booked.
- A last resort counts as a swap, and "Latest here" says so. It's off at the start, and with it off
  the evening's figures are what they were before it was added. Its checkbox works by keyboard, fits
  at widths from 320 up, and leaves all six batches on the opening screen at 1440×900.
- Booking works by keyboard, fits at widths from 320 up, and doesn't move the batches at 1440×900.
- The forecast's usual demand, and how fast packs drain, warm, cool and wear.
- A recalled batch comes all the way back, the vans go where they're needed, and they refill the
  slots and rotate worn packs.
- The opening stock has only real riders and vans, and packs change hands where both holders are drawn.
- The page opens and starts over with no waits. It words each warning rightly, and shows it in the
  same minute whether time runs or is skipped. All of them at once fit at widths from 320 up.
- No Recall or Lift button moves within its panel as time passes or as it's clicked, at six widths
  from 320 to 1440.
- The letter keys do nothing while a list or a dialog is open, and work again once it's closed.
- The reason that a slot gives in words is true, and a tip that's open keeps up with the clock.
- How riders behave, the day's figures, each cabinet's history, and what the page shows. The map's
  labels are measured at 1440 and 390 pixels wide, with all eight cabinets cut and queued, and the
  opening screen's slots and panels at widths from 320 up.

The longest generated runs start from a drawn city at a drawn time, and check every minute of a day
with about ninety-five commands, bookings and midnight included. With the power and terms back to
normal, one recall then has to finish within a day, and the slots have to refill within six hours of
its being lifted.

## Booked cuts

A booking is for one cabinet or all eight, and both cities get it. It starts on an hour or a half
hour, the next time after now that the clock shows it, and lasts from 30 minutes to 8 hours. A
cabinet's bookings may touch. One that would overlap is refused whole, naming the first such cabinet.

From its start, up to but not including its end, a cabinet counts as cut in every rule, on the map
and in the Grid's count. Its panel says "Booked cut until 21:00", allowing for bookings that touch,
or "Cut off" if it's also cut by hand. While the end is 24 hours or more away, it says "Booked cut
until 20:00 on day 2", where midnight belongs to the day that it begins. The power buttons and the C
key work only on cuts by hand, and no booking changes a cut by hand, a limit or another booking.

Each booking has a row, in order of start and then as booked.

| It's marked | When | Its button |
|-|-|-|
| Booked | Until three hours before its start | Cancel |
| Preparing | For those three hours, or what's left of them | Cancel |
| Under way | From its start | Cancel, which ends the cut at once |
| Over | From its end | Dismiss |

Either button removes the row, and starting over removes them all. Once the cut has started, the row
counts the swaps at its cabinets during the cut, and the riders turned away or sent elsewhere there,
in the planner's city.

**While a cabinet prepares,** none of its packs rests or is on Slow charge. Every low pack below
40 °C is on Fast charge as far as the power goes, in the usual order, and its reason names the
cabinet's next cut. Matching and topping up go on as usual. Ordinary cabinets don't prepare.

## Where a rider goes to swap

In both cities, a rider first leaves out the cabinets that are bare, even those with power. If all
their choices are bare, they leave out none.

- A cabinet is bare for a rider if it holds fewer packs than they need, not counting recalled ones.
  Low and overheated packs count, and so do those that other riders are coming for.

A rider who sets off to swap goes to the nearest of the rest that either has power or can spare their
packs. If there's none, they go to the nearest of the rest.

- A cabinet has no power when it's cut, by hand or by a booking, or its limit is zero.
- It can spare their packs if it holds a suitable pack or pair, and has enough ready for this rider
  and everyone already coming or waiting, including those who set off earlier in that minute.

A rider who passes over their nearest cabinet counts once as sent elsewhere, there, and not as turned
away. Its "Latest here" says "Chen Yan was sent on to Wulin Square". A rider who's already on the
way keeps going.

A rider who gives up on a cabinet chooses among the other seven, whether or not there's power. They go
to the nearest that could serve them. If none could, they try one at random, again leaving out the
bare ones, or park if their shift is over.

## The last resort

"Last resort" is off when the page opens and after starting over. Both cities get it, and it applies
at once, also to riders who are already waiting.

While it's on, a rider whose ten minutes are up, and who would be turned away, takes the cabinet's
fullest pack instead, or its two fullest if they need two. This is the one exception to the minimum
charge.

- Each pack must have at least 50%. Fullest goes by exact charge, and a tie goes to the lower slot.
- A recalled or overheated pack is passed over, however full it is.
- A pair must still be within the allowed gap. If the two fullest aren't, the rider takes the fullest
  two that are.
- It has to do the rider good: its lowest pack has more exact charge than their own lowest, or one of
  their own is recalled or overheated just then. An ordinary swap has no such test.
- If that leaves nothing, the rider keeps their packs and is turned away.

It counts as a swap and not as turned away, in the day's figures, the charts and a booked cut's row.
"Latest here" says "Zhao Yan took P-041 at 68% as a last resort", and names the fuller of two first.
It has no part in which packs count as ready, how the planner charges or how riders choose a cabinet.

## When a recall is stuck

The panel of batches has three warnings, all about the city with the planner. They change nothing
that riders, vans or the planner do, and no recall is refused.

| It says | Just when |
|-|-|
| "These recalls can't all finish: 144 packs are recalled, and the vans hold 120." | More packs are recalled than the vans have racks. It's said once for the panel, with the present numbers |
| "None has reached a van for 1 hour", in a batch's row | The batch has waited 60 minutes or more, and isn't all in the vans. The hours are rounded down |
| "No cabinet has a pack ready to trade.", in the same row | The row has the line above, some of its packs are on scooters, and no cabinet in the city has a pack ready |

Each recalled batch has its own wait. It starts at the recall, and starts again in any minute when
the batch's count in vans rises, whether time runs or is skipped. A pack that only goes from a
scooter to a slot doesn't restart it, and neither does midnight or another batch's recall. Lifting
the recall ends it, and so does starting over.

A wait doesn't show that a recall will never finish. A healthy one can have the line too, while its
last few packs are on scooters that are parked or have charge left.

Passing time never moves a Recall or Lift button within the panel, and nor does clicking it. A
recalled batch's row is tinted, and has room for both of its warnings from the recall until it's
lifted. The panel's own warning is below the rows, so at 1440×900 you have to scroll to it. All six
batches fit on that screen with one recalled, warnings and all.

Above 960 pixels wide, the page keeps room at its foot for all six to be recalled, so that a lift
doesn't scroll it. In one column, a lift still does if you've scrolled to the very end.

## When a worn pack rests

A worn pack that's below the minimum charge rests only if all of these hold:

- The ready packs, and those ahead of it in the line to charge, number at least two more than the
  need that the cabinet expects in the next three hours.
- The cabinet has a pack ready, and isn't preparing for a booked cut.
- The cabinet can meet that need. Count its ready packs. Add as many of the others, apart from
  locked and resting ones, as three hours at its present limit could bring to the minimum charge,
  nearest to ready first. A cut cabinet's limit is nothing. The count must be at least the need.

**This sum ignores heat.** It counts a pack that's still cooling, and doesn't allow for charging that
slows as a pack warms, so in hot weather it can be too hopeful.

If a cabinet can spare some of its worn packs but not all, those at the back of the line rest. One
that may not rest charges slowly if there's power left, and is Queued if there's none.

## Decisions where the brief was silent

The owner has settled these six.

- A scooter goes on running on a recalled or overheated pack until there's a good one to trade, so
  no rider is stranded. In a blackout, that lasts until the power is back.
- The page says when a recall is stuck, as above.
- A healthy recall may show a wait, and one ready pack counts as something to trade.
- A worn pack may rest while a rider who needs two is turned away. One ready pack is enough to allow
  a rest, though it's no use to that rider.
- The count that lets a pack rest ignores heat, as "When a worn pack rests" says.
- A last resort is the fullest pack or pair that the locks and the gap allow. So from 100%, 93%, 79%
  and 76%, with a gap of 5%, a rider who needs two is offered the last two.

The rest were decided in building it.

- The map, the riders and the packs' physics are plausible inventions, and not measurements.
- A cut stops charging, but the doors still open, so packs that are ready can be handed out.
- The power limit's slider is disabled during a booked cut, as it is in a cut by hand.
- The first cabinet that a refusal names goes by the order of the arrows, from Wulin Square. The
  refusal goes when the form is changed, or the cut would no longer overlap.
- A cabinet prepares for its next cut even while it's cut, so its worn packs are then Queued.
- The panel of bookings is between the map and the charts. In one column, it follows the cabinet.
- A rider who has waited ten minutes, and gets no last resort, tries another cabinet, or parks if none
  is stocked and their shift is over. Each such visit counts as turned away.
- If so many batches are recalled that the good packs or the vans' racks run out, the recall stalls
  until one is lifted.
- The vans don't share out the packs that a recall leaves, so a cabinet can stay bare until it's lifted.
- Lifting a recall returns the batch to service at once, wherever its packs are.
- A pack is worn from 600 cycles. Vans carry worn packs from busy cabinets to quiet ones.

## The code

| In site/src | What's there |
|-|-|
| rules/ | Packs, who holds them, and the planner. Only `Fleet` can change a pack, and it refuses what breaks a rule |
| city/ | The simulation: streets, riders, vans, booked cuts, the day's figures and the signs of a stuck recall |
| console.stet | The page's state and its clock |
| views/ | What's drawn, with each part's styles and page tests beside it |

The page uses Stet's look, data table, zoomable, tabs, dialog, toasts, tooltips, shortcuts and
icons. It leaves out panes, since the columns have to stack on a phone, and combobox, since there
are only eight cabinets and the table has its own search. The bookings are a plain list and not a
data table, since each row is a phrase and their order is fixed. Stet has no part for charts here, so
those are plain SVG.
