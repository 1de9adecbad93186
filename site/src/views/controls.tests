import test_tabs { css }
import ../helpers { expected_city, numbers_of, open_paused, text_of }

with test_tabs

test "the minimum charge decides at once which packs are ready" {
  tab = open_paused()
  tab.click("+1 hour")
  charges = numbers_of(tab, ".slot .percent")
  for minimum in [50, 100, 85] {
    tab.type("Minimum charge", "{minimum}")
    expect numbers_of(tab, ".demand dd")[0] == charges.count(percent => percent >= minimum)
  }
}

test "each slider keeps what the other was set to" {
  tab = open_paused()
  tab.type("Minimum charge", "60")
  tab.type("Gap within a pair", "2")
  tab.type("Minimum charge", "65")
  expect tab.texts(css(".setting strong")) == ["65%", "2%"]
}

test "each slider reaches both of its ends" {
  tab = open_paused()
  for (minimum, gap) in [(50, 15), (100, 1)] {
    tab.type("Minimum charge", "{minimum}")
    tab.type("Gap within a pair", "{gap}")
    expect numbers_of(tab, ".setting strong") == [minimum, gap]
  }
}

test "the whole grid can be cut, and restored one cabinet at a time or all together" {
  tab = open_paused()
  expect text_of(tab, ".grid-state") == "All 8 connected" and tab.is_disabled("Restore all")
  tab.click("Cut all")
  expect tab.count(css(".no-power")) == 8 and tab.is_disabled("Cut all")
  tab.click("Restore power")
  expect text_of(tab, ".grid-state") == "7 of 8 cut off"
  tab.click("Restore all")
  expect tab.count(css(".no-power")) == 0
}

test "a heatwave warms the air, and leaves more packs cooling" {
  tab = open_paused()
  tab.click("Heatwave")
  expect text_of(tab, ".conditions") == "Day 1 · 37 °C"
  tab.click("+1 hour")
  in_summer = expected_city(60).fleet
  var warm = 0
  for id, pack in in_summer.packs {
    if in_summer.place(id) is :slot(_, _) and pack.temperature >= 40_000 { warm += 1 }
  }

  expect tab.count(css(".segment.duty-cooling")) > warm
}
