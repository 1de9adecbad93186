import test_tabs { BrowserTab, css }
import ../helpers { bar_percent, number_in, numbers_of, open_paused, text_of }

with test_tabs

test "a recalled batch is locked at once, comes back gradually, and can be released" {
  set_time_limit(120s)
  tab = open_paused()
  expect numbers_of(tab, ".census dd") == [150, 96, 42]
  tab.click("Recall batch C")
  [riding, locked, back] =
    text_of(tab, ".progress").split(',').list().map(part => number_in(part)) else never
  expect riding + locked + back == 48
  expect tab.count(css(".segment.duty-recalled")) == locked
    and tab.count(css(".rider.look-recalled")) > riding / 2

  bars = ["on-scooters", "in-slots", "in-vans"].map(part => bar_percent(tab, ".recalled .{part}"))
  expect bars == [riding * 100 / 48, locked * 100 / 48, back * 100 / 48]

  tab.click("+1 hour")
  expect 0 < number_in(text_of(tab, ".progress")) < riding
  for _ in 0..9 {
    tab.click("+1 hour")
    expect numbers_of(tab, ".census dd").sum() == 288
    expect tab.count(css(".toast"))
      == if text_of(tab, ".progress").starts_with("All") { 1 } else { 0 }
  }

  expect text_of(tab, ".progress") == "All 48 are back in the vans"
  expect tab.count(css(".rider.look-recalled")) == 0
  expect tab.count(css(".segment.duty-empty")) == 96 - numbers_of(tab, ".census dd")[1]

  tab.click("Lift the recall of batch C")
  for _ in 0..3 { tab.click("+1 hour") }
  expect tab.count(css(".progress")) == 0 and numbers_of(tab, ".census dd") == [150, 96, 42]
}

test "recalling every batch stops all charging, and strands no pack" {
  tab = open_paused()
  for letter in ["A", "B", "C", "D", "E", "F"] { tab.click("Recall batch {letter}") }
  for _ in 0..3 { tab.click("+1 hour") }
  expect numbers_of(tab, ".marker .count").sum() == 0 and tab.count(css(".charging")) == 0
  expect numbers_of(tab, ".census dd")[0] == 150 and numbers_of(tab, ".census dd").sum() == 288
}

// Every warning in the panel, from the top.
fn warnings_in(tab: BrowserTab) -> List<Text> { tab.texts(css("[aria-label=Batches] .warning p")) }

fn too_many(recalled: Int) -> Text {
  "These recalls can't all finish: {recalled} packs are recalled, and the vans hold 120."
}

test "the panel says at once when more packs are recalled than the vans hold" {
  tab = open_paused()
  for letter in ["A", "B"] { tab.click("Recall batch {letter}") }
  expect warnings_in(tab).is_empty()
  tab.click("Recall batch C")
  expect warnings_in(tab) == [too_many(144)]
  tab.click("Recall batch D")
  expect warnings_in(tab) == [too_many(192)] and tab.count(css(".batch.recalled")) == 4
  tab.click("Lift the recall of batch D")
  expect warnings_in(tab) == [too_many(144)]
  tab.click("Lift the recall of batch C")
  expect warnings_in(tab).is_empty()
}

test "that warning doesn't move the button that was clicked" {
  set_time_limit(120s)
  tab = open_paused()
  tab.resize(1440, 900)
  for letter in ["A", "B"] { tab.click("Recall batch {letter}") }
  button = tab.bounding_box("Recall batch C")
  tab.click("Recall batch C")
  expect tab.bounding_box("Lift the recall of batch C") == button
  expect warnings_in(tab) == [too_many(144)]
}
