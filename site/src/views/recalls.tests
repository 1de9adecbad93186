import random
import test_tabs { BrowserTab, css, wait }
import ../helpers {
  Figures, bar_percent, book, expect_fit_at_every_width, number_in, numbers_of, open_paused,
  ordinary_figures, planned_figures, skip_to, start_over, text_of, widths,
}

with test_tabs

test "a recalled batch is locked at once, comes back gradually, and can be released" {
  set_time_limit(120s)
  tab = open_paused()
  expect numbers_of(tab, ".census dd") == [150, 96, 42]
  tab.click("Recall batch C")
  [riding, locked, back] =
    text_of(tab, ".progress").split(',').list().map(part => number_in(part)) else never
  expect riding + locked + back == 48
  expect tab.count(css(".segment.duty-recalled")) == locked
    and tab.count(css(".rider.look-recalled")) > riding / 2

  bars = ["on-scooters", "in-slots", "in-vans"].map(part => bar_percent(tab, ".recalled .{part}"))
  expect bars == [riding * 100 / 48, locked * 100 / 48, back * 100 / 48]

  tab.click("+1 hour")
  expect 0 < number_in(text_of(tab, ".progress")) < riding
  for _ in 0..9 {
    tab.click("+1 hour")
    expect numbers_of(tab, ".census dd").sum() == 288
    expect tab.count(css(".toast"))
      == if text_of(tab, ".progress").starts_with("All") { 1 } else { 0 }
  }

  expect text_of(tab, ".progress") == "All 48 are back in the vans"
  expect tab.count(css(".rider.look-recalled")) == 0
  expect tab.count(css(".segment.duty-empty")) == 96 - numbers_of(tab, ".census dd")[1]

  tab.click("Lift the recall of batch C")
  skip_to(tab, "05:30")
  expect tab.count(css(".progress")) == 0 and numbers_of(tab, ".census dd") == [150, 96, 42]
}

test "recalling every batch stops all charging, and strands no pack" {
  tab = open_paused()
  for letter in ["A", "B", "C", "D", "E", "F"] { tab.click("Recall batch {letter}") }
  skip_to(tab, "19:30")
  expect numbers_of(tab, ".marker .count").sum() == 0 and tab.count(css(".charging")) == 0
  expect numbers_of(tab, ".census dd")[0] == 150 and numbers_of(tab, ".census dd").sum() == 288
}

// Every warning in the panel, from the top.
fn warnings_in(tab: BrowserTab) -> List<Text> { tab.texts(css("[aria-label=Batches] .warning p")) }

fn too_many(recalled: Int) -> Text {
  "These recalls can't all finish: {recalled} packs are recalled, and the vans hold 120."
}

test "the panel says at once when more packs are recalled than the vans hold" {
  tab = open_paused()
  for letter in ["A", "B"] { tab.click("Recall batch {letter}") }
  expect warnings_in(tab).is_empty()
  tab.click("Recall batch C")
  expect warnings_in(tab) == [too_many(144)]
  tab.click("Recall batch D")
  expect warnings_in(tab) == [too_many(192)] and tab.count(css(".batch.recalled")) == 4
  tab.click("Lift the recall of batch D")
  expect warnings_in(tab) == [too_many(144)]
  tab.click("Lift the recall of batch C")
  expect warnings_in(tab).is_empty()
}

test "that warning doesn't move the button that was clicked" {
  set_time_limit(120s)
  tab = open_paused()
  tab.resize(1440, 900)
  for letter in ["A", "B"] { tab.click("Recall batch {letter}") }
  button = tab.bounding_box("Recall batch C")
  tab.click("Recall batch C")
  expect tab.bounding_box("Lift the recall of batch C") == button
  expect warnings_in(tab) == [too_many(144)]
}

const nothing_to_trade = "No cabinet has a pack ready to trade."

fn no_progress(time: Str) -> Text { "None has reached a van for {time}" }

// Each line under a batch's bar: its counts, and then its warnings.
fn lines_of(tab: BrowserTab, batch: Batch) -> List<Text> {
  tab.texts(css(".batch:nth-child({Int(batch) + 1}) p"))
}

test "a healthy recall has no warning, on its way back or afterward" {
  tab = open_paused()
  tab.click("Recall batch C")
  for time in ["17:30", "18:30"] {
    skip_to(tab, time)
    expect warnings_in(tab).is_empty()
  }

  for time in ["19:30", "22:30"] {
    skip_to(tab, time)
    expect lines_of(tab, :c) == ["All 48 are back in the vans"] and warnings_in(tab).is_empty()
  }
}

test "a toast comes in the minute that a batch's last pack reaches a van" {
  set_time_limit(120s)
  tab = open_paused()
  tab.click("Recall batch C")
  skip_to(tab, "19:22")
  expect lines_of(tab, :c) == ["0 on scooters, 1 in slots, 47 in vans"]
  expect tab.count(css(".toast")) == 0
  skip_to(tab, "19:23")
  expect tab.count(css(".toast")) == 1 and tab.is_visible("Every pack of batch C is back.")
}

test "three recalls stall when the vans are full, and lifting one leaves the others their own waits" {
  set_time_limit(120s)
  tab = open_paused()
  for letter in ["A", "B", "C"] { tab.click("Recall batch {letter}") }

  // The last of A's and B's packs to fit reach a van at 19:18, and the last of C's at 19:38.
  skip_to(tab, "20:38")
  stuck: List<Text> = [no_progress("1 hour"), nothing_to_trade]
  expect warnings_in(tab) == stuck + stuck + stuck + [too_many(144)]

  // One of C's packs goes from a scooter to a slot in this hour.
  skip_to(tab, "21:30")
  riding = number_in(lines_of(tab, :c)[0])
  skip_to(tab, "22:30")
  expect number_in(lines_of(tab, :c)[0]) == riding - 1
  expect lines_of(tab, :c)[0].ends_with(" 37 in vans") and planned_figures(tab).ready == 1
  waits = ["3 hours", "3 hours", "2 hours"].map(time => no_progress(time))
  expect warnings_in(tab) == waits + [too_many(144)]

  tab.click("Lift the recall of batch A")
  expect lines_of(tab, :a).is_empty() and warnings_in(tab) == waits[1..]
  skip_to(tab, "22:31")
  expect lines_of(tab, :c)[0].ends_with(" 37 in vans")
  skip_to(tab, "22:32")
  expect lines_of(tab, :c)[0].ends_with(" 39 in vans")
  skip_to(tab, "22:46")
  expect lines_of(tab, :b) is [counts, warning]
    and counts.ends_with(" 42 in vans")
    and warning == no_progress("3 hours")
  expect lines_of(tab, :c) is [only] and only.ends_with(" 39 in vans")
}

// The page at 18:30, when the power has been off for two hours and C has just been recalled.
fn open_in_blackout() -> BrowserTab {
  tab = open_paused()
  tab.click("Cut all")
  skip_to(tab, "18:30")
  tab.click("Recall batch C")
  tab
}

// C's last pack reaches a van at 19:51, which is partway through a skipped hour.
test "in a blackout, a recall says from its sixtieth minute that it's stuck, until the power is back" {
  set_time_limit(120s)
  tab = open_in_blackout()
  counts = "27 on scooters, 0 in slots, 21 in vans"
  skip_to(tab, "20:50")
  expect lines_of(tab, :c) == [counts] and warnings_in(tab).is_empty()
  skip_to(tab, "20:51")
  expect lines_of(tab, :c) == [counts, no_progress("1 hour"), nothing_to_trade]
  skip_to(tab, "01:30")
  expect lines_of(tab, :c) == [counts, no_progress("5 hours"), nothing_to_trade]

  tab.click("Restore all")
  skip_to(tab, "02:30")
  expect lines_of(tab, :c) == ["11 on scooters, 11 in slots, 26 in vans"]
  expect warnings_in(tab).is_empty()
  skip_to(tab, "04:35")
  expect lines_of(tab, :c)[0].ends_with(" in vans")
  skip_to(tab, "04:36")
  expect lines_of(tab, :c) == ["All 48 are back in the vans"]
}

test "a recall that's stuck on its last pack ends, after a heatwave, a booked blackout and last resorts" {
  set_time_limit(120s)
  tab = open_paused()
  for control in ["Last resort", "Heatwave"] { tab.click(control) }
  book(tab, "All cabinets", "19:00", "1.5 hours")
  for letter in ["A", "E"] { tab.click("Recall batch {letter}") }
  skip_to(tab, "23:30")
  expect text_of(tab, ".counts") == "8 swaps, 122 turned away, 0 sent elsewhere"
  expect planned_figures(tab)
    == Figures { ready: 10, swaps: 373, turned_away: 187, worn_percent: 8 }
  expect ordinary_figures(tab)
    == Figures { ready: 9, swaps: 359, turned_away: 200, worn_percent: 16 }
  expect lines_of(tab, :e) == ["0 on scooters, 1 in slots, 47 in vans", no_progress("4 hours")]
  skip_to(tab, "23:33")
  expect lines_of(tab, :e) == ["All 48 are back in the vans"]
}

// How far each batch's button is from the panel's top left corner.
fn button_spots(tab: BrowserTab) -> List<(F64, F64)> {
  panel = tab.bounding_box(css("[aria-label=Batches]"))
  tab.bounding_boxes(css(".batch button")).map(box => (box.x - panel.x, box.y - panel.y))
}

test "no button moves as a blackout's warnings come and go" {
  set_time_limit(120s)
  tab = open_in_blackout()
  tab.resize(each(1440, 320), 900)
  spots = button_spots(tab)
  for time in ["20:51", "01:30"] {
    skip_to(tab, time)
    expect warnings_in(tab).size == 2 and button_spots(tab) == spots
  }

  tab.click("Restore all")
  skip_to(tab, "02:30")
  expect warnings_in(tab).is_empty() and button_spots(tab) == spots
}

// Clicks a batch's button, which has to stay where it is.
fn toggle_in_place(tab: BrowserTab, batch: Batch, width: Int) {
  (spot, page) = (button_spots(tab)[Int(batch)], tab.bounding_box(css(".console")))
  tab.click(css(".batch:nth-child({Int(batch) + 1}) button"))
  expect button_spots(tab)[Int(batch)] == spot

  // Here the panel can be at the foot of the page, which would scroll if it got any shorter.
  if width > 960 {
    expect tab.bounding_box(css(".console")).height == page.height
  }
}

test "whatever is recalled and cut, passing time moves no button, and a click doesn't move its own" {
  set_time_limit(120s)
  width = each(320, 390, 572, 961, 1241, 1440)
  tab = open_paused()
  tab.resize(width, 900)
  var luck = random.new(width), warning_counts = Set<Int>()
  for _ in 0..8 {
    for _ in 0..luck.below(4) { toggle_in_place(tab, Batch.all[luck.below(6)], width) }
    if luck.below(2) == 0 {
      tab.click(if tab.is_disabled("Cut all") { "Restore all" } else { "Cut all" })
    }

    spots = button_spots(tab)
    for _ in 0..3 {
      tab.press("h")
      expect button_spots(tab) == spots
      warning_counts.add(warnings_in(tab).size)
    }
  }

  expect warning_counts.size >= 3
}

test "at 1440 by 900, a batch's warnings and all six batches can be read without scrolling" {
  set_time_limit(120s)
  tab = open_in_blackout()
  tab.resize(1440, 900)
  skip_to(tab, "20:51")
  expect lines_of(tab, :c)[1..] == [no_progress("1 hour"), nothing_to_trade]
  expect tab.bounding_box(css(".top-bar")).y == 0.0
  expect tab.bounding_boxes(css(".batch, .warning p")).count(box => box.y + box.height <= 900.0)
    == 8
}

test "lifting a recall ends its wait, and so does starting over" {
  set_time_limit(120s)
  tab = open_in_blackout()
  skip_to(tab, "01:30")
  expect warnings_in(tab) == [no_progress("5 hours"), nothing_to_trade]
  for control in ["Lift the recall of batch C", "Recall batch C"] {
    tab.click(control)
    expect warnings_in(tab).is_empty()
  }

  skip_to(tab, "02:29")
  expect warnings_in(tab).is_empty()
  skip_to(tab, "02:30")
  expect warnings_in(tab) == [no_progress("1 hour"), nothing_to_trade]

  // The same blackout follows, but with nothing recalled.
  start_over(tab)
  tab.click("Cut all")
  expect warnings_in(tab).is_empty()
  skip_to(tab, "03:30")
  expect warnings_in(tab).is_empty()
}

test "the warnings come in the same minute while the clock runs" {
  set_time_limit(120s)
  tab = open_in_blackout()
  tab.set_frame_rate(4)
  tab.click("Play")
  var seen = Set<Text>()
  while text_of(tab, ".time") < "21:00" {
    wait(250ms)
    time = text_of(tab, ".time")
    seen.add(time)
    expect warnings_in(tab)
      == if time < "20:51" { [] } else { [no_progress("1 hour"), nothing_to_trade] }
  }

  expect seen.has("20:50") and seen.has("20:51")
}

test "at any width, every warning fits its panel and covers nothing" {
  set_time_limit(120s)
  tab = open_paused()
  tab.click("Cut all")
  for batch in Batch.all { tab.click("Recall batch {batch.letter}") }
  skip_to(tab, "08:30")
  expect warnings_in(tab).size == 13

  expect_fit_at_every_width(
    tab,
    [".batch", ".warning", ".warning p"],
    ".batch > *, [aria-label=Batches] > .warning",
  )

  // No line is cut off by the room that its row keeps for it.
  for width in widths {
    tab.resize(width, 900)
    rows = tab.bounding_boxes(css(".batch"))
    for i, line in tab.bounding_boxes(css(".batch p")) {
      expect line.y + line.height <= rows[i / 3].y + rows[i / 3].height
    }
  }
}
