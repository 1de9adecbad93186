import test_tabs { css }
import ../city/city { City }
import ../helpers {
  Figures, expected_city, open_paused, ordinary_figures, planned_figures, skip_to,
}

with test_tabs

fn figures_of(city: City) -> Figures {
  var ready = 0
  for id, pack in city.fleet.packs {
    if city.fleet.place(id) is :slot(_, _) and pack.charge >= 72_000 and pack.temperature < 52_000 {
      ready += 1
    }
  }

  hours = city.today.hours
  worn_share = F64(hours.sum(hour => hour.worn_out)) / F64(hours.sum(hour => hour.packs_out))
  Figures {
    ready,
    swaps: hours.sum(hour => hour.served),
    turned_away: hours.sum(hour => hour.turned_away),
    worn_percent: (worn_share * 100.0).round().to_int() else never,
  }
}

test "after the rush, the scoreboard has each city's own figures, and the planner is ahead" {
  tab = open_paused()
  skip_to(tab, "20:30")
  expect planned_figures(tab) == figures_of(expected_city(240))
  expect ordinary_figures(tab) == figures_of(expected_city(240, policy: :ordinary))
  expect tab.count(css(".ahead")) == 4
}

test "an evening with no commands ends with 375 swaps and 25 turned away" {
  tab = open_paused()
  skip_to(tab, "23:30")
  expect planned_figures(tab) is Figures { swaps: 375, turned_away: 25, worn_percent: 12, .. }
  expect ordinary_figures(tab) is Figures { swaps: 358, turned_away: 84, worn_percent: 25, .. }
  expect tab.texts(css(".scoreboard dt"))
    == ["Packs ready now", "Swaps today", "Turned away today", "Worn share of packs handed out"]
}

test "the operator's commands reach the other city too" {
  tab = open_paused()
  tab.click("Cut all")
  skip_to(tab, "21:30")
  expect planned_figures(tab).ready == 0 and ordinary_figures(tab).ready == 0
}

test "on a phone, the figures line up down and across, however many digits they have" {
  set_time_limit(120s)
  tab = open_paused()
  tab.resize(each(390, 320), 800)
  for time in ["16:30", "20:30", "00:30"] {
    skip_to(tab, time)
    for figure in [".ours", ".theirs"] {
      [ready, served, turned_away, worn] = tab.bounding_boxes(css(figure)) else never
      expect ready.x == turned_away.x and served.x == worn.x
      expect ready.y == served.y and turned_away.y == worn.y
    }
  }
}
