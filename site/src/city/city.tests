import ../rules/pack { Pack }
import ../rules/samples { sample }
import ./day { minutes_a_day }

fn after_one_day(policy: Policy, seed: Int) -> Tally {
  var city = City(policy, seed)
  city.run(minutes_a_day - 1)
  city.today
}

test "the planner turns away far fewer riders than ordinary cabinets, and spares worn packs" {
  for seed in 1..=3 {
    (planned, ordinary) = (after_one_day(:planned, seed), after_one_day(:ordinary, seed))
    expect planned.served() > 300
    expect planned.turned_away() * 2 < ordinary.turned_away()
    expect planned.worn_percent() + 5 <= ordinary.worn_percent()
  }
}

test "the forecast's daily total is within a tenth of what riders take" {
  taken = after_one_day(:planned, 1).hours.sum(hour => hour.packs_out)
  expect (Site.all.sum(site => site.packs_a_day) - taken).abs() * 10 < taken
}

test "the day's figures start again at midnight" {
  var city = City(:planned, 1)
  city.run(minutes_a_day - 1)
  expect city.today.ready.size == 144
  city.step()
  expect city.today.served() == 0 and city.today.ready == [city.ready_count()]
}

test "a rider waits ten minutes at a cabinet with nothing ready, and leaves with the old packs" {
  var city = City(:planned, 1)
  city.terms.minimum = 100
  for edit cabinet in city.cabinets { cabinet.is_cut_by_hand = true }
  while city.today.turned_away() == 0 or city.ready_count() > 0 { city.step() }
  while not city.riders.any(rider => rider.errand is :waiting(_, 0)) { city.step() }

  arrived = city.riders.first_where(rider => rider.errand is :waiting(_, 0)) else never
  old_packs = city.fleet.packs_on(arrived.id)
  city.run(9)
  expect city.riders[arrived.id].errand is :waiting(_, 9)
  city.step()
  expect city.riders[arrived.id].errand is :seeking(site) and site != arrived.site()
  expect city.fleet.packs_on(arrived.id) == old_packs
}

test "riders on their way raise the forecast, and only those who have arrived are waiting" {
  var city = City(:planned, 1)

  // The hour after midnight has 6 parts in 786 of the day's 70 packs, which rounds up to 1.
  expect city.outlook(:hubin) == Outlook { next_hour: 1, next_three_hours: 1 }

  // Rider 0 takes a pair and rider 1 takes one pack.
  for id in 0..2 { city.riders[id].set_off(:hubin) }
  expect city.outlook(:hubin).next_hour == 3 and city.waiting_at(:hubin) == 0
  for _ in 0..60 { _ = city.riders[0].spend_minute(city.fleet, 0) }
  expect city.outlook(:hubin).next_hour == 3 and city.waiting_at(:hubin) == 1
  expect city.outlook(:wulin).next_hour == 0 and city.waiting_at(:wulin) == 0
}

test "before the rush, each cabinet's forecast is its own share of the next hour and the next three" {
  var city = City(:planned, 1)
  city.now = 16 * 60

  // The three hours have 62, 89 and 92 parts in 786, of Hubin Road's 70 packs and Binjiang's 42.
  expect city.outlook(:hubin) == Outlook { next_hour: 6, next_three_hours: 22 }
  expect city.outlook(:binjiang) == Outlook { next_hour: 3, next_three_hours: 13 }
}

test "in a day, the vans take worn packs from busy cabinets and leave some at quiet ones" {
  var city = City(:planned, 1), seen = Set<Rotation>()
  for _ in 0..minutes_a_day {
    city.step()
    for cabinet in city.cabinets {
      if cabinet.events.first()?.happening is some(:serviced(_, work))
          and work.rotated is some(way) {
        seen.add(way)
      }
    }
  }

  expect seen.size == 2
}

// Hubin Road is cut, and holds packs with these charges. Riders stand beside it, each with this
// many packs, which have overheated so that they all set off in the next minute. Every cabinet has
// two flat packs as well, from batch F, so that none is bare.
fn beside_cut_hubin(percents: [Int], needs: [Int]) -> City {
  var city = City { policy: each(Policy.planned, :ordinary), fleet: Fleet(), riders: [], vans: [] }
  city.cabinets[1].is_cut_by_hand = true
  for number, percent in percents { city.fleet.add(sample(percent), :slot(1, number)) }
  for id, need in needs {
    var arrived = Rider(id, 1)
    arrived.set_off(:hubin)
    while arrived.errand is :seeking(_) { _ = arrived.spend_minute(city.fleet, 0) }
    arrived.ride_off()
    city.riders.push(arrived)
    city.fleet.add(sample(50, degrees: 60), :scooter(id, :front))
    if need == 2 { city.fleet.add(sample(50), :scooter(id, :rear)) }
  }

  for cabinet in 0..8 {
    for number in 10..12 { city.fleet.add(sample(0, batch: :f), :slot(cabinet, number)) }
  }

  city
}

fn goals_in(take city: City) -> List<Site> {
  city.move_riders()
  city.riders.filter_map(rider => rider.site())
}

test "a cabinet with no power doesn't promise one pack to two riders who set off in one minute" {
  expect goals_in(beside_cut_hubin([90, 90, 90], [2, 2, 1, 1]))
    == [:hubin, :hefang, :hubin, :hefang]
}

test "two ready packs that don't match can't be spared for a rider who needs a pair" {
  expect goals_in(beside_cut_hubin([80, 100], [2, 1])) == [:hefang, :hubin]
}

test "in a blackout a rider crosses the city for the last pack, and the next goes to the nearest" {
  var city = beside_cut_hubin([], [1, 1])
  for edit cabinet in city.cabinets { cabinet.supply = 0 }
  city.fleet.add(sample(80), :slot(Site.station.cabinet(), 0))
  expect goals_in(city) == [:station, :hubin]

  city.run(5)
  expect city.cabinets[1].events.map(event => event.happening) == [:sent_on(0, :station)]
  expect city.today.turned_away() == 0
}

test "an overheated pack keeps a cabinet from being bare, but one is too few for a pair" {
  var city = beside_cut_hubin([10], [1, 2])
  city.cabinets[1].is_cut_by_hand = false
  city.fleet.overheat(0)
  city.fleet.set_recalled(:f, true)
  for number in 0..2 {
    city.fleet.add(sample(0), :slot(Site.station.cabinet(), number))
  }

  expect goals_in(city) == [:hubin, :station]
}

test "a rider passes bare cabinets that have power, even for one that has none and nothing ready" {
  var city = beside_cut_hubin([], [1])
  city.cabinets[1].is_cut_by_hand = false
  city.fleet.set_recalled(:f, true)
  city.fleet.add(sample(0), :slot(Site.station.cabinet(), 0))
  city.cabinets[Site.station.cabinet()].is_cut_by_hand = true
  city.step()
  expect city.cabinets[1].events.map(event => event.happening) == [:sent_on(0, :station)]
}

test "if every cabinet is bare, a rider goes to the nearest that has power" {
  var city = beside_cut_hubin([], [1])
  city.fleet.set_recalled(:f, true)
  expect goals_in(city) == [:hefang]
}

test "a rider keeps going to a cabinet that becomes bare on the way" {
  var city = beside_cut_hubin([10], [1])
  city.step()
  city.fleet.set_recalled(:f, true)
  city.run(10)
  expect city.riders[0].errand is :waiting(:hefang, _)
}

test "with Hubin Road cut at 16:30, nobody has been turned away there by 19:30" {
  var city = City(:planned, 2)
  city.run(16 * 60 + 30)
  city.cabinets[1].is_cut_by_hand = true
  for _ in 0..3 * 60 {
    city.step()
    expect not city.cabinets[1].events.any(event => event.happening is :turned_away(_, _))
  }
}

// The riders of `beside_cut_hubin`, with no power anywhere, a minute before their time is up.
fn about_to_give_up(percents: [Int], needs: [Int]) -> City {
  var city = beside_cut_hubin(percents, needs)
  for edit cabinet in city.cabinets { cabinet.supply = 0 }
  city.terms.has_last_resort = true
  city.run(10)
  expect city.riders.all(rider => rider.errand == :waiting(:hubin, 9))
  city
}

test "riders whose time is up together take their last resorts in turn, and none is shared" {
  var city = about_to_give_up([60, 70, 58, 49], [1, 2, 1])
  city.step()
  expect city.cabinets[1].events.map(event => event.happening).reversed() == [
    :swapped(0, [Handed { id: 1, percent: 70 }], :last_resort),
    :swapped(1, [Handed { id: 0, percent: 60 }, Handed { id: 2, percent: 58 }], :last_resort),
    // A minute's riding took the packs that the others left to just under 50%.
    :turned_away(2, false),
  ]
}

test "a pack that's ready in a rider's last minute is no last resort" {
  var city = about_to_give_up([70], [1])
  city.terms.minimum = 70
  city.step()
  expect city.cabinets[1].events[0].happening
    == :swapped(0, [Handed { id: 0, percent: 70 }], :usual)
}

test "a rider who's waiting gets no last resort once it's turned off" {
  var city = about_to_give_up([70], [1])
  city.terms.has_last_resort = false
  city.step()
  expect city.cabinets[1].events[0].happening == :turned_away(0, false)
}

// Whether a rider whose time is up trades these packs for a last resort with those charges.
fn takes_last_resort(own: [Pack], charges: [Int]) -> Bool {
  var city = about_to_give_up([], [1])
  city.fleet = Fleet()
  for i, pack in own {
    city.fleet.add(pack, :scooter(0, if i == 0 { :front } else { :rear }))
  }

  for number, charge in charges {
    city.fleet.add(Pack { ..sample(0), charge }, :slot(1, number))
  }

  city.step()
  expect city.today.served() + city.today.turned_away() == 1
  expect (city.today.served() == 1) == (city.fleet.packs_on(0)[0] != 0)
  city.today.served() == 1
}

test "a last resort needs more exact charge than the rider has, going by the lowest packs" {
  expect takes_last_resort([sample(60)], [54_001])
  expect not takes_last_resort([sample(60)], [54_000])
  expect takes_last_resort([sample(64), sample(60)], [54_001, 54_001])
  expect not takes_last_resort([sample(60), sample(60)], [57_600, 54_000])
}

test "a rider with a recalled or overheated pack in either bay takes a last resort with less charge" {
  locked = each(sample(90, is_recalled: true), sample(90, degrees: 52))
  expect takes_last_resort([locked], [45_000])
  expect takes_last_resort([sample(90), locked], [45_000, 45_000])
  expect takes_last_resort([locked, sample(90)], [45_000, 45_000])
  expect not takes_last_resort([locked], [44_999])
  expect not takes_last_resort([sample(90, degrees: 51)], [45_000])
}
