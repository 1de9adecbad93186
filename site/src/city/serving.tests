import ../rules/pack { Pack }
import ../rules/samples { sample }
import ./scenes { arrived_at, beside_hubin, empty_city }

test "a rider waits ten minutes at a cabinet with nothing ready, and leaves with the old packs" {
  var city = City(:planned, 1)
  city.terms.minimum = 100
  for edit cabinet in city.cabinets { cabinet.is_cut_by_hand = true }
  while city.today.turned_away() == 0 or city.ready_count() > 0 { city.step() }
  while not city.riders.any(rider => rider.errand is :waiting(_, 0)) { city.step() }

  arrived = city.riders.first_where(rider => rider.errand is :waiting(_, 0)) else never
  old_packs = city.fleet.packs_on(arrived.id)
  city.run(9)
  expect city.riders[arrived.id].errand is :waiting(_, 9)
  city.step()
  expect city.riders[arrived.id].errand is :seeking(site) and site != arrived.site()
  expect city.fleet.packs_on(arrived.id) == old_packs
}

// The riders of `beside_hubin`, with no power anywhere, a minute before their time is up.
fn about_to_give_up(percents: [Int], needs: [Int]) -> City {
  var city = beside_hubin(percents, needs)
  for edit cabinet in city.cabinets { cabinet.supply = 0 }
  city.terms.has_last_resort = true
  city.run(10)
  expect city.riders.all(rider => rider.errand == :waiting(:hubin, 9))
  city
}

test "riders whose time is up together take their last resorts in turn, and none is shared" {
  var city = about_to_give_up([60, 70, 58, 49], [1, 2, 1])
  city.step()
  expect city.cabinets[1].events.map(event => event.happening).reversed() == [
    :swapped(0, [Handed { id: 1, percent: 70 }], :last_resort),
    :swapped(1, [Handed { id: 0, percent: 60 }, Handed { id: 2, percent: 58 }], :last_resort),
    // A minute's riding took the packs that the others left to just under 50%.
    :turned_away(2, false),
  ]
}

test "a pack that's ready in a rider's last minute is no last resort" {
  var city = about_to_give_up([70], [1])
  city.terms.minimum = 70
  city.step()
  expect city.cabinets[1].events[0].happening
    == :swapped(0, [Handed { id: 0, percent: 70 }], :usual)
}

test "a rider who's waiting gets no last resort once it's turned off" {
  var city = about_to_give_up([70], [1])
  city.terms.has_last_resort = false
  city.step()
  expect city.cabinets[1].events[0].happening == :turned_away(0, false)
}

// Whether a rider whose time is up trades these packs for a last resort with those charges.
// The cabinet has no power, so that the charges stay exact.
fn takes_last_resort(own: [Pack], charges: [Int]) -> Bool {
  var city = empty_city()
  city.terms.has_last_resort = true
  city.cabinets[1].supply = 0
  city.riders.push(arrived_at(:hubin, 0))
  for _ in 0..9 { _ = city.riders[0].spend_minute(city.fleet, 0) }
  for i, pack in own {
    city.fleet.add(pack, :scooter(0, if i == 0 { :front } else { :rear }))
  }

  for number, charge in charges {
    city.fleet.add(Pack { ..sample(0), charge }, :slot(1, number))
  }

  city.step()
  expect city.today.served() + city.today.turned_away() == 1
  expect (city.today.served() == 1) == (city.fleet.packs_on(0)[0] != 0)
  city.today.served() == 1
}

test "a last resort needs more exact charge than the rider has, going by the lowest packs" {
  expect takes_last_resort([sample(60)], [54_001])
  expect not takes_last_resort([sample(60)], [54_000])
  expect takes_last_resort([sample(64), sample(60)], [54_001, 54_001])
  expect not takes_last_resort([sample(60), sample(60)], [57_600, 54_000])
}

test "a rider with a recalled or overheated pack in either bay takes a last resort with less charge" {
  locked = each(sample(90, is_recalled: true), sample(90, degrees: 52))
  expect takes_last_resort([locked], [45_000])
  expect takes_last_resort([sample(90), locked], [45_000, 45_000])
  expect takes_last_resort([locked, sample(90)], [45_000, 45_000])
  expect not takes_last_resort([locked], [44_999])
  expect not takes_last_resort([sample(90, degrees: 51)], [45_000])
}
