import test_tabs { css }
import ../city/city { City }
import ../helpers { expected_city, numbers_of, open_paused }

with test_tabs

fn figures_of(city: City) -> List<Int> {
  var ready = 0
  for id, pack in city.fleet.packs {
    if city.fleet.place(id) is :slot(_, _) and pack.charge >= 72_000 and pack.temperature < 52_000 {
      ready += 1
    }
  }

  hours = city.today.hours
  worn_share = F64(hours.sum(hour => hour.worn_out)) / F64(hours.sum(hour => hour.packs_out))
  [
    ready,
    hours.sum(hour => hour.served),
    hours.sum(hour => hour.turned_away),
    (worn_share * 100.0).round().to_int() else never,
  ]
}

test "after the rush, the scoreboard has each city's own figures, and the planner is ahead" {
  tab = open_paused()
  for _ in 0..4 { tab.click("+1 hour") }
  expect numbers_of(tab, ".ours") == figures_of(expected_city(240))
  expect numbers_of(tab, ".theirs b") == figures_of(expected_city(240, policy: :ordinary))
  expect tab.count(css(".ahead")) == 4
}

test "an evening with no commands ends with 375 swaps and 25 turned away" {
  tab = open_paused()
  for _ in 0..7 { tab.click("+1 hour") }
  expect numbers_of(tab, ".ours") is [_, 375, 25, 12]
  expect numbers_of(tab, ".theirs b") is [_, 358, 84, 25]
  expect tab.texts(css(".scoreboard dt"))
    == ["Packs ready now", "Swaps today", "Turned away today", "Worn share of packs handed out"]
}

test "the operator's commands reach the other city too" {
  tab = open_paused()
  tab.click("Cut all")
  for _ in 0..5 { tab.click("+1 hour") }
  expect numbers_of(tab, ".ours")[0] == 0 and numbers_of(tab, ".theirs b")[0] == 0
}

test "on a phone, the figures line up down and across, however many digits they have" {
  set_time_limit(120s)
  tab = open_paused()
  tab.resize(each(390, 320), 800)
  for _ in 0..3 {
    for figure in [".ours", ".theirs"] {
      [ready, served, turned_away, worn] = tab.bounding_boxes(css(figure)) else never
      expect ready.x == turned_away.x and served.x == worn.x
      expect ready.y == served.y and turned_away.y == worn.y
    }

    for _ in 0..4 { tab.click("+1 hour") }
  }
}
