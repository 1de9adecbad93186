import ../rules/samples { sample }
import ./scenes { arrived_at, beside_hubin, empty_city }

fn beside_cut_hubin(percents: [Int], needs: [Int]) -> City {
  var city = beside_hubin(percents, needs)
  city.cabinets[1].is_cut_by_hand = true
  city
}

fn goals_in(take city: City) -> List<Site> {
  city.move_riders()
  city.riders.filter_map(rider => rider.site())
}

test "a cabinet with no power doesn't promise one pack to two riders who set off in one minute" {
  expect goals_in(beside_cut_hubin([90, 90, 90], [2, 2, 1, 1]))
    == [:hubin, :hefang, :hubin, :hefang]
}

test "two ready packs that don't match can't be spared for a rider who needs a pair" {
  expect goals_in(beside_cut_hubin([80, 100], [2, 1])) == [:hefang, :hubin]
}

test "in a blackout a rider crosses the city for the last pack, and the next goes to the nearest" {
  var city = beside_cut_hubin([], [1, 1])
  for edit cabinet in city.cabinets { cabinet.supply = 0 }
  city.fleet.add(sample(80), :slot(Site.station.cabinet(), 0))
  expect goals_in(city) == [:station, :hubin]

  city.run(5)
  expect city.cabinets[1].events.map(event => event.happening) == [:sent_on(0, :station)]
  expect city.today.turned_away() == 0
}

test "an overheated pack keeps a cabinet from being bare, but one is too few for a pair" {
  var city = beside_hubin([10], [1, 2])
  city.fleet.overheat(0)
  city.fleet.set_recalled(:f, true)
  for number in 0..2 {
    city.fleet.add(sample(0), :slot(Site.station.cabinet(), number))
  }

  expect goals_in(city) == [:hubin, :station]
}

test "a rider passes bare cabinets that have power, even for one that has none and nothing ready" {
  var city = beside_hubin([], [1])
  city.fleet.set_recalled(:f, true)
  city.fleet.add(sample(0), :slot(Site.station.cabinet(), 0))
  city.cabinets[Site.station.cabinet()].is_cut_by_hand = true
  city.step()
  expect city.cabinets[1].events.map(event => event.happening) == [:sent_on(0, :station)]
}

test "if every cabinet is bare, a rider goes to the nearest that has power" {
  var city = beside_cut_hubin([], [1])
  city.fleet.set_recalled(:f, true)
  expect goals_in(city) == [:hefang]
}

test "a rider keeps going to a cabinet that becomes bare on the way" {
  var city = beside_cut_hubin([10], [1])
  city.step()
  city.fleet.set_recalled(:f, true)
  city.run(10)
  expect city.riders[0].errand is :waiting(:hefang, _)
}

test "with Hubin Road cut at 16:30, nobody has been turned away there by 19:30" {
  var city = City(:planned, 2)
  city.run(16 * 60 + 30)
  city.cabinets[1].is_cut_by_hand = true
  for _ in 0..3 * 60 {
    city.step()
    expect not city.cabinets[1].events.any(event => event.happening is :turned_away(_, _))
  }
}

const evening = 18 * 60

// A rider waits at Wulin Square. The `stocked` cabinets have a pack ready, the `bare` ones have no
// pack, and the rest have a flat one.
fn waiting_at_wulin(stocked: [Site] = [], bare: [Site] = []) -> City {
  var city = City { ..empty_city(), riders: [arrived_at(:wulin, 0)], now: evening }
  city.fleet.add(sample(10), :scooter(0, :front))
  for site in Site.all.filter(site => not bare.has(site)) {
    city.fleet.add(sample(if stocked.has(site) { 90 } else { 0 }), :slot(site.cabinet(), 0))
  }

  city
}

fn tried_after_wulin(bare: [Site]) -> Set<Site> {
  var city = waiting_at_wulin(bare: bare), tried = Set<Site>()
  for _ in 0..200 {
    city.turn_away(0, :wulin)
    tried.add(city.riders[0].site() else panic("the rider parked during a shift"))
  }

  tried
}

test "a rider who gives up goes where there are packs, or else tries any other cabinet or parks" {
  var city = waiting_at_wulin(stocked: [:wulin, :binjiang, :station])
  city.turn_away(0, :wulin)
  expect city.riders[0].errand == :seeking(:station)

  tried = tried_after_wulin([])
  expect tried.size == 7 and not tried.has(:wulin)

  var at_night = City { ..waiting_at_wulin(), now: 3 * 60 + 30 }
  at_night.turn_away(0, :wulin)
  expect at_night.riders[0].errand == :parked
}

test "a rider who tries a cabinet at random leaves out the bare ones, unless all the others are" {
  others = Site.all[1..]
  expect tried_after_wulin([:wulin, :hubin, :hefang]) == Set.of(others[2..])
  expect tried_after_wulin(others[1..]) == Set.of([Site.hubin])
  expect tried_after_wulin(others) == Set.of(others)
  expect tried_after_wulin(Site.all) == Set.of(others)
}
