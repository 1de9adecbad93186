import test_tabs { BrowserTab, css, wait }
import ../helpers {
  attribute_of, expected_city, numbers_of, open_paused, ordinary_figures, planned_figures, skip_to,
  text_of,
}

with test_tabs

test "each line ends at the present, at its city's number of ready packs" {
  tab = open_paused()
  tab.click("+1 hour")

  // At 17:30 the plot is 210 units across, and a pack is a unit up from 96.
  (ours, theirs) = (planned_figures(tab).ready, ordinary_figures(tab).ready)
  expect ours != theirs
  expect attribute_of(tab, ".planned-line", "points").ends_with(" {210.0},{F64(96 - ours)}")
  expect attribute_of(tab, ".ordinary-line", "points").ends_with(" {210.0},{F64(96 - theirs)}")
}

test "an hour's bars are drawn to the scale that the axis gives" {
  tab = open_paused()
  skip_to(tab, "20:30")
  [top, _, bottom] = numbers_of(tab, "figure:last-child .tick") else never
  ours = expected_city(240).today.hours[19]
  theirs = expected_city(240, policy: :ordinary).today.hours[19]
  expect ours.turned_away > 0 and ours.turned_away != theirs.turned_away

  for (bar, riders) in [
    ("served", ours.served),
    ("away", ours.turned_away),
    ("ordinary-away", theirs.turned_away),
  ] {
    drawn = attribute_of(tab, ".hour:nth-of-type(20) .{bar}", "height").to_float() else never
    expect (drawn / 96.0 * F64(top + bottom) - F64(riders)).abs() < 0.01
  }
}

test "an hour's tip keeps counting, while the pointer rests on its bar" {
  tab = open_paused()
  tab.set_frame_rate(4)
  tab.click("Play")
  tab.hover(css(".hour:nth-of-type(17) .served"))
  wait(11s)
  expect text_of(tab, ".floating-panel")
    == "16:00: {expected_city(30).today.hours[16].served} served, and 0 turned away (0 without the planner)"
}

fn tip_after(tab: BrowserTab, key: Str) -> Text {
  tab.press(key)
  wait(1s)
  text_of(tab, ".floating-panel")
}

test "the keyboard can read each hour's figures" {
  tab = open_paused()
  skip_to(tab, "20:30")
  (ours, theirs) = (expected_city(240).today, expected_city(240, policy: :ordinary).today)
  tips = List.filled_by(
    24,
    hour => "{hour.zero_pad(2)}:00: {ours.hours[hour].served} served, and {ours.hours[hour].turned_away} turned away ({theirs.hours[hour].turned_away} without the planner)",
  )

  // It starts at the present hour, and stops at each end of the day.
  tab.focus("Previous cabinet")
  expect tip_after(tab, "shift+tab") == tips[20]
  for (key, hour) in [
    ("left", 19), ("left", 18), ("end", 23), ("right", 23), ("home", 0), ("left", 0), ("right", 1),
  ] {
    expect tip_after(tab, key) == tips[hour]
  }
}
