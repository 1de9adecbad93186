import ../rules/samples { sample }

const evening = 18 * 60

// A rider waits at Wulin Square. The `stocked` cabinets have a pack ready, the `bare` ones have no
// pack, and the rest have a flat one.
fn waiting_at_wulin(stocked: [Site] = [], bare: [Site] = []) -> City {
  var city = City { policy: :planned, fleet: Fleet(), riders: [Rider(0, 1)], now: evening }
  city.fleet.add(sample(10), :scooter(0, :front))
  for site in Site.all.filter(site => not bare.has(site)) {
    city.fleet.add(sample(if stocked.has(site) { 90 } else { 0 }), :slot(site.cabinet(), 0))
  }

  city.riders[0].set_off(:wulin)
  while city.riders[0].errand is :seeking(_) { _ = city.riders[0].spend_minute(city.fleet, 0) }
  city
}

fn tried_after_wulin(bare: [Site]) -> Set<Site> {
  var city = waiting_at_wulin(bare: bare), tried = Set<Site>()
  for _ in 0..200 {
    city.turn_away(0, :wulin)
    tried.add(city.riders[0].site() else panic("the rider parked during a shift"))
  }

  tried
}

test "a rider who gives up goes where there are packs, or else tries any other cabinet or parks" {
  var city = waiting_at_wulin(stocked: [:wulin, :binjiang, :station])
  city.turn_away(0, :wulin)
  expect city.riders[0].errand == :seeking(:station)

  tried = tried_after_wulin([])
  expect tried.size == 7 and not tried.has(:wulin)

  var at_night = City { ..waiting_at_wulin(), now: 3 * 60 + 30 }
  at_night.turn_away(0, :wulin)
  expect at_night.riders[0].errand == :parked
}

test "a rider who tries a cabinet at random leaves out the bare ones, unless all the others are" {
  others = Site.all[1..]
  expect tried_after_wulin([:wulin, :hubin, :hefang]) == Set.of(others[2..])
  expect tried_after_wulin(others[1..]) == Set.of([Site.hubin])
  expect tried_after_wulin(others) == Set.of(others)
  expect tried_after_wulin(Site.all) == Set.of(others)
}
