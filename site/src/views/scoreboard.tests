import test_tabs { css }
import ../city/city { City }
import ../helpers { Figures, expected_city, open_paused, ordinary_figures, planned_figures }

with test_tabs

fn figures_of(city: City) -> Figures {
  var ready = 0
  for id, pack in city.fleet.packs {
    if city.fleet.place(id) is :slot(_, _) and pack.charge >= 72_000 and pack.temperature < 52_000 {
      ready += 1
    }
  }

  hours = city.today.hours
  worn_share = F64(hours.sum(hour => hour.worn_out)) / F64(hours.sum(hour => hour.packs_out))
  Figures {
    ready,
    swaps: hours.sum(hour => hour.served),
    turned_away: hours.sum(hour => hour.turned_away),
    worn_percent: (worn_share * 100.0).round().to_int() else never,
  }
}

test "after the rush, the scoreboard has each city's own figures, and the planner is ahead" {
  tab = open_paused()
  for _ in 0..4 { tab.click("+1 hour") }
  expect planned_figures(tab) == figures_of(expected_city(240))
  expect ordinary_figures(tab) == figures_of(expected_city(240, policy: :ordinary))
  expect tab.count(css(".ahead")) == 4
}

test "an evening with no commands ends with 375 swaps and 25 turned away" {
  tab = open_paused()
  for _ in 0..7 { tab.click("+1 hour") }
  expect planned_figures(tab) is Figures { swaps: 375, turned_away: 25, worn_percent: 12, .. }
  expect ordinary_figures(tab) is Figures { swaps: 358, turned_away: 84, worn_percent: 25, .. }
  expect tab.texts(css(".scoreboard dt"))
    == ["Packs ready now", "Swaps today", "Turned away today", "Worn share of packs handed out"]
}

test "the operator's commands reach the other city too" {
  tab = open_paused()
  tab.click("Cut all")
  for _ in 0..5 { tab.click("+1 hour") }
  expect planned_figures(tab).ready == 0 and ordinary_figures(tab).ready == 0
}

test "on a phone, the figures line up down and across, however many digits they have" {
  set_time_limit(120s)
  tab = open_paused()
  tab.resize(each(390, 320), 800)
  for _ in 0..3 {
    for figure in [".ours", ".theirs"] {
      [ready, served, turned_away, worn] = tab.bounding_boxes(css(figure)) else never
      expect ready.x == turned_away.x and served.x == worn.x
      expect ready.y == served.y and turned_away.y == worn.y
    }

    for _ in 0..4 { tab.click("+1 hour") }
  }
}
