import ./day { minutes_a_day }

fn after_one_day(policy: Policy, seed: Int) -> Tally {
  var city = City(policy, seed)
  city.run(minutes_a_day - 1)
  city.today
}

test "the planner turns away far fewer riders than ordinary cabinets, and spares worn packs" {
  for seed in 1..=3 {
    (planned, ordinary) = (after_one_day(:planned, seed), after_one_day(:ordinary, seed))
    expect planned.served() > 300
    expect planned.turned_away() * 2 < ordinary.turned_away()
    expect planned.worn_percent() + 5 <= ordinary.worn_percent()
  }
}

test "the forecast's daily total is within a tenth of what riders take" {
  taken = after_one_day(:planned, 1).hours.sum(hour => hour.packs_out)
  expect (Site.all.sum(site => site.packs_a_day) - taken).abs() * 10 < taken
}

test "the day's figures start again at midnight" {
  var city = City(:planned, 1)
  city.run(minutes_a_day - 1)
  expect city.today.ready.size == 144
  city.step()
  expect city.today.served() == 0 and city.today.ready == [city.ready_count()]
}

test "in a day, the vans take worn packs from busy cabinets and leave some at quiet ones" {
  var city = City(:planned, 1), seen = Set<Rotation>()
  for _ in 0..minutes_a_day {
    city.step()
    for cabinet in city.cabinets {
      if cabinet.events.first()?.happening is some(:serviced(_, work))
          and work.rotated is some(way) {
        seen.add(way)
      }
    }
  }

  expect seen.size == 2
}
