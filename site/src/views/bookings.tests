import random
import test_tabs { BrowserTab, css, role, wait }
import ../helpers {
  Figures, book, expect_fit_at_every_width, latest_event, minute_of, number_in, numbers_of,
  open_cabinet, open_paused, ordinary_figures, planned_figures, skip_to, start_over, text_of,
}

with test_tabs

const evening_cut = "Hubin Road, day 1, 18:00 to 21:00"
const hubin_is_taken = "Hubin Road already has a cut booked then."

fn open_with_evening_cut() -> BrowserTab {
  tab = open_paused()
  book(tab, "Hubin Road", "18:00", "3 hours")
  tab
}

// Each row's name, its mark, and its counts if it has any.
fn rows_in(tab: BrowserTab) -> List<Text> { tab.texts(css(".booking > div > *")) }

fn refusals_in(tab: BrowserTab) -> List<Text> { tab.texts(css(".bookings [role=alert]")) }

fn charges_nothing(tab: BrowserTab) -> Bool { tab.count(css(".slot.charging")) == 0 }

// The duty and the watts of each pack that Hubin Road has on Slow charge when the page opens.
fn slow_packs(tab: BrowserTab) -> List<Text> {
  (duties, watts) = (tab.texts(css(".slot .duty")), tab.texts(css(".slot .watts")))
  ["P-042", "P-046", "P-047"]
    .filter_map(serial => tab.texts(css(".slot .serial")).find(serial))
    .map(slot => "{duties[slot]}: {watts[slot]}")
}

test "a cabinet starts to prepare as soon as a cut is booked" {
  tab = open_paused()
  expect text_of(tab, ".draw") == "Drawing 3.9 kW of 4.2 kW"
  expect slow_packs(tab) == List.filled(3, "Slow charge: 500 W")
  book(tab, "Hubin Road", "18:00", "3 hours")
  expect text_of(tab, ".draw") == "Drawing 4.2 kW of 4.2 kW"
  expect slow_packs(tab) == ["Fast charge: 1200 W", "Fast charge: 600 W", "Queued: "]
}

test "a fast charge's reason names the cabinet's next cut, in the slot's tip and the pack's card" {
  set_time_limit(120s)
  tab = open_with_evening_cut()
  reason = "A cut is booked for 18:00, so the cabinet is getting every pack ready."
  tab.hover(css(".slot .serial", text: "P-042"))
  wait(1s)
  expect text_of(tab, ".floating-panel") == reason
  tab.click(css(".slot .serial", text: "P-150"))
  expect text_of(tab, ".why") == "Fast charge. {reason}"

  book(tab, "All cabinets", "17:00", "30 minutes")
  expect text_of(tab, ".why") == "Fast charge. {reason.replace("18:00", "17:00")}"

  // Another cabinet's cut is no reason here.
  book(tab, "Wulin Square", "18:00", "1 hour")
  for name in [evening_cut, "All cabinets, day 1, 17:00 to 17:30"] { tab.click("Cancel {name}") }
  expect text_of(tab, ".why").starts_with("Fast charge. The cabinet wants more packs ready")
}

test "a booked cut starts and ends by itself, and its row counts what happened meanwhile" {
  set_time_limit(120s)
  tab = open_with_evening_cut()
  expect rows_in(tab) == [evening_cut, "Preparing"] and refusals_in(tab).is_empty()
  skip_to(tab, "17:59")
  expect text_of(tab, ".draw") == "Drawing 4.2 kW of 4.2 kW" and not charges_nothing(tab)

  skip_to(tab, "18:00")
  expect numbers_of(tab, ".demand dd")[0] == 6 and charges_nothing(tab)
  expect text_of(tab, ".draw") == "Booked cut until 21:00" and tab.is_disabled("Power limit")
  expect text_of(tab, ".marker[aria-label='Hubin Road'] .no-power") == "No power"
  expect text_of(tab, ".grid-state") == "1 of 8 cut off"
  expect rows_in(tab) == [evening_cut, "Under way", "0 swaps, 0 turned away, 0 sent elsewhere"]

  skip_to(tab, "18:26")
  expect numbers_of(tab, ".demand dd")[0] == 3
  skip_to(tab, "18:27")
  expect latest_event(tab) == ["18:26", "Chen Yan was sent on to Wulin Square"]
  skip_to(tab, "20:59")
  expect charges_nothing(tab)

  finished: List<Text> = [evening_cut, "Over", "5 swaps, 0 turned away, 16 sent elsewhere"]
  skip_to(tab, "21:00")
  expect text_of(tab, ".draw") == "Drawing 4.2 kW of 4.2 kW" and rows_in(tab) == finished
  skip_to(tab, "23:30")
  expect rows_in(tab) == finished
  expect planned_figures(tab) is Figures { swaps: 376, turned_away: 38, .. }
  expect ordinary_figures(tab) is Figures { swaps: 354, turned_away: 112, .. }
  tab.click("Dismiss {evening_cut}")
  expect rows_in(tab).is_empty()
}

test "a last resort counts as a swap in a booked cut's row" {
  set_time_limit(120s)
  tab = open_paused()
  book(tab, "Qianjiang CBD", "18:00", "1 hour")
  open_cabinet(tab, "Qianjiang CBD")
  skip_to(tab, "18:00")
  tab.click("Last resort")
  skip_to(tab, "18:13")
  expect latest_event(tab) == ["18:12", "Zhao Yan took P-041 at 50% as a last resort"]
  skip_to(tab, "18:17")
  expect latest_event(tab) == ["18:16", "Li Wei found nothing ready, and kept the old pack"]
  skip_to(tab, "19:00")
  expect text_of(tab, ".counts") == "1 swap, 1 turned away, 5 sent elsewhere"

  start_over(tab)
  book(tab, "Qianjiang CBD", "18:00", "1 hour")
  skip_to(tab, "19:00")
  expect text_of(tab, ".counts") == "0 swaps, 2 turned away, 5 sent elsewhere"
}

test "with notice, the whole city gets through a cut at lunchtime" {
  set_time_limit(120s)
  tab = open_paused()
  book(tab, "All cabinets", "11:00", "3 hours")
  name = "All cabinets, day 2, 11:00 to 14:00"
  skip_to(tab, "07:59")
  expect rows_in(tab) == [name, "Booked"] and tab.count(css(".marker .duty-resting")) == 14
  skip_to(tab, "08:00")
  expect rows_in(tab) == [name, "Preparing"]
  expect tab.count(css(".marker :is(.duty-resting, .duty-gentle)")) == 0

  skip_to(tab, "11:00")
  expect planned_figures(tab).ready == 79 and ordinary_figures(tab).ready == 76
  expect text_of(tab, ".grid-state") == "8 of 8 cut off"
  expect tab.is_disabled("Restore all") and not tab.is_disabled("Cut all")
  skip_to(tab, "14:00")
  expect rows_in(tab) == [name, "Over", "57 swaps, 0 turned away, 10 sent elsewhere"]
  skip_to(tab, "16:30")
  expect planned_figures(tab).turned_away == 5
}

test "the same cut by hand, with no notice, turns more riders away" {
  set_time_limit(120s)
  tab = open_paused()
  skip_to(tab, "11:00")
  tab.click("Cut all")
  expect planned_figures(tab).ready == 60
  skip_to(tab, "14:00")
  tab.click("Restore all")
  skip_to(tab, "16:30")
  expect planned_figures(tab).turned_away == 23
}

test "the power buttons and key work only on cuts by hand, which outlast a booking as a limit does" {
  set_time_limit(120s)
  tab = open_with_evening_cut()
  tab.type("Power limit", "3000")
  skip_to(tab, "19:00")
  tab.click("Cut power")
  expect text_of(tab, ".draw") == "Cut off" and text_of(tab, ".grid-state") == "1 of 8 cut off"
  tab.click("Restore all")
  expect text_of(tab, ".draw") == "Booked cut until 21:00" and charges_nothing(tab)

  tab.press("c")
  skip_to(tab, "21:00")
  expect text_of(tab, ".phase") == "Over" and text_of(tab, ".draw") == "Cut off"
  tab.click("Restore power")
  expect text_of(tab, ".draw") == "Drawing 3.0 kW of 3.0 kW"
}

test "bookings may touch but not overlap, and starting over clears them" {
  set_time_limit(120s)
  tab = open_with_evening_cut()
  for (cabinet, time) in [("Hubin Road", "20:30"), ("All cabinets", "17:30")] {
    book(tab, cabinet, time, "1 hour")
    expect refusals_in(tab) == [hubin_is_taken] and rows_in(tab) == [evening_cut, "Preparing"]
  }

  book(tab, "Wulin Square", "16:30", "30 minutes")
  book(tab, "Hubin Road", "21:00", "1 hour")
  expect refusals_in(tab).is_empty()
  expect tab.texts(css(".booking strong"))
    == [evening_cut, "Hubin Road, day 1, 21:00 to 22:00", "Wulin Square, day 2, 16:30 to 17:00"]
  skip_to(tab, "17:30")
  expect text_of(tab, ".grid-state") == "All 8 connected"
  skip_to(tab, "18:00")
  expect text_of(tab, ".draw") == "Booked cut until 22:00"
  skip_to(tab, "21:00")
  expect charges_nothing(tab)

  start_over(tab)
  expect rows_in(tab).is_empty()
  skip_to(tab, "23:30")
  expect planned_figures(tab) is Figures { swaps: 375, turned_away: 25, .. }
  expect ordinary_figures(tab) is Figures { swaps: 358, turned_away: 84, .. }
}

// The page at 17:00, as Hubin Road starts 27 hours of cuts that touch.
fn open_in_long_cut() -> BrowserTab {
  tab = open_paused()
  for (time, hours) in [("17:00", 8), ("01:00", 8), ("09:00", 7), ("16:00", 4)] {
    book(tab, "Hubin Road", time, "{hours} hours")
  }

  skip_to(tab, "17:00")
  tab
}

test "a booked cut's end has its day while it's 24 hours or more away" {
  set_time_limit(120s)
  tab = open_in_long_cut()
  expect text_of(tab, ".draw") == "Booked cut until 20:00 on day 2"
  skip_to(tab, "20:00")
  expect text_of(tab, ".draw") == "Booked cut until 20:00 on day 2"
  skip_to(tab, "20:01")
  expect text_of(tab, ".draw") == "Booked cut until 20:00"
}

test "the day fits at any width" {
  set_time_limit(120s)
  tab = open_in_long_cut()
  expect_fit_at_every_width(tab, [".power-heading", ".draw"], ".power-heading > *, .power-bar")
}

// The minute that an operator takes these words for. With no day, it's the next that has that time.
fn as_read(words: Str, now: Int) -> Int {
  when = words.strip_prefix("Booked cut until ") else panic("no booked cut is shown")
  (time, named_day) = when.cut_text(" on day ")
  if named_day is some(number) { return (number_in(number) - 1) * 1440 + minute_of(time) }
  now + (minute_of(time) - now).floor_mod(1440)
}

test "however long a run of bookings is, the panel reads as the minute that the power is back" {
  set_time_limit(120s)
  tab = open_paused()
  var luck = random.new(each(0..3)), now = 17 * 60, end = 17 * 60, longest = 0
  for round in 0..40 {
    // For the first day, the run is booked as far ahead as the form can reach.
    while round < 24 and end <= now + 23 * 60 {
      length = luck.between(1, 16) * 30
      book(tab, "Hubin Road", day.clock_text(end), length_text(length))
      end += length
    }

    skip_to(tab, day.clock_text(now))
    words = text_of(tab, ".draw")
    expect as_read(words, now) == end and words.contains("day") == (end - now >= 1440)
    longest = max(longest, end - now)
    now += 60
  }

  expect longest > 1440
}

test "a refusal goes when the form is changed, or what was in the way has gone" {
  tab = open_with_evening_cut()
  tab.click("Book cut")
  expect refusals_in(tab) == [hubin_is_taken]
  match each(0..3) {
    0 => tab.type("Lasts", "8 hours")
    1 => tab.click("Cancel {evening_cut}")
    else => start_over(tab)
  }

  expect refusals_in(tab).is_empty()
}

test "cancelling a cut ends it at once, and a cut can run past midnight" {
  set_time_limit(120s)
  tab = open_with_evening_cut()
  skip_to(tab, "19:00")
  expect text_of(tab, ".counts") == "5 swaps, 0 turned away, 4 sent elsewhere"
  tab.click("Cancel {evening_cut}")
  expect rows_in(tab).is_empty() and text_of(tab, ".draw") == "Drawing 4.2 kW of 4.2 kW"

  start_over(tab)
  book(tab, "Binjiang", "23:00", "2 hours")
  expect rows_in(tab) == ["Binjiang, day 1, 23:00 to 01:00", "Booked"]
  tab.click(role(:button, "Binjiang"))
  skip_to(tab, "00:59")
  expect charges_nothing(tab)
  skip_to(tab, "01:00")
  expect text_of(tab, ".draw") == "Drawing 3.0 kW of 4.2 kW"
  expect text_of(tab, ".counts") == "1 swap, 0 turned away, 0 sent elsewhere"
}

test "a cut can be booked and cancelled by keyboard, and typing a name sets off no shortcut" {
  set_time_limit(120s)
  tab = open_paused()
  tab.resize(1440, 900)
  expect tab.bounding_box("Book cut").y < 860.0
  tab.focus("Cabinet")
  for key in ["h", "tab", "down", "tab", "end", "tab", "enter"] { tab.press(key) }
  expect rows_in(tab) == ["Hefang Street, day 1, 18:30 to 02:30", "Preparing"]
  expect text_of(tab, ".time") == "16:30"
  for key in ["tab", "enter"] { tab.press(key) }
  expect rows_in(tab).is_empty() and tab.is_focused(css(".bookings"))
}

// How far down the page the batches start, at 1440 by 900.
fn batches_top(tab: BrowserTab) -> F64 {
  tab.resize(1440, 900)
  tab.bounding_box(css("[aria-label=Batches]")).y - tab.bounding_box(css(".console")).y
}

test "bookings fit at any width, and don't push the batches down" {
  set_time_limit(120s)
  tab = open_paused()
  with_no_bookings = batches_top(tab)
  book(tab, "Hubin Road", "18:00", "3 hours")
  book(tab, "All cabinets", "17:00", "1 hour")
  book(tab, "Gongchen Bridge", "19:00", "1.5 hours")
  for _ in 0..2 { book(tab, "Gongchen Bridge", "23:30", "30 minutes") }
  skip_to(tab, "18:30")
  expect tab.texts(css(".phase")) == ["Over", "Under way", "Preparing", "Booked"]
  expect refusals_in(tab) == ["Gongchen Bridge already has a cut booked then."]

  expect_fit_at_every_width(
    tab,
    [".bookings form", ".booking > div", ".power-heading"],
    ".bookings :is(select, button, p, strong, span), .power-heading > *",
  )
  expect batches_top(tab) == with_no_bookings
}
