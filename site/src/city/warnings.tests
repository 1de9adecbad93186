import random
import ../rules/custody { Place }
import ../rules/fleet { Fleet }
import ../rules/samples { sample }
import ../rules/terms { Terms }
import ./command { Command }
import ./minute_model { count_in_vans }
import ./sites { Site }

test "the vans are overloaded by one recalled pack more than their racks, and not before" {
  var city = City(:planned, 1)
  city.fleet = Fleet()
  expect overload(city) is none

  city.fleet.add(sample(50, degrees: 60, batch: :b), :slot(0, 0))
  for id in 0..120 {
    city.fleet.add(sample(50, is_recalled: true), :scooter(id, :front))
  }

  expect overload(city) is none

  city.fleet.add(sample(50, is_recalled: true), :van(0, 0))
  expect overload(city) == Overload { recalled: 121, racks: 120 }
  city.vans.truncate(1)
  expect overload(city) == Overload { recalled: 121, racks: 60 }
}

// A city with no riders or vans, whose batch C has been recalled and has a pack in each place.
fn recalled_from(places: [Place]) -> City {
  var city = City { policy: :planned, fleet: Fleet(), riders: [], vans: [], now: 23 * 60 + 30 }
  for place in places { city.fleet.add(sample(90, batch: :c), place) }
  Command.set_recalled(:c, true).apply(edit city)
  city
}

test "a wait counts whole hours from the recall, through midnight and other recalls" {
  var city = recalled_from([:slot(0, 0), :van(0, 0)])
  city.run(59)
  expect stall(city, :c) is none
  for batch in [Batch.b, :c] { Command.set_recalled(batch, true).apply(edit city) }
  city.step()
  expect stall(city, :c)?.hours == 1
  city.run(59)
  expect stall(city, :c)?.hours == 1
  city.step()
  expect stall(city, :c)?.hours == 2
  city.now += 1000 * 24 * 60
  expect stall(city, :c)?.hours == 24_002
}

test "a batch that's all in the vans when it's recalled never stalls" {
  var city = recalled_from([:van(0, 0), :van(1, 0)])
  city.run(180)
  expect stall(city, :c) is none
}

test "there's nothing to trade only if a scooter has one of the batch, and no cabinet has a pack ready" {
  var city = recalled_from([:slot(0, 0)])
  city.fleet.add(sample(90), :scooter(0, :front))
  city.run(60)
  expect stall(city, :c) == Stall { hours: 1, has_nothing_to_trade: false }

  // None of these is ready in a cabinet.
  city.fleet.add(sample(79), :slot(1, 0))
  city.fleet.add(sample(90, degrees: 52), :slot(1, 1))
  city.fleet.add(sample(90), :van(0, 0))
  city.fleet.add(sample(10, batch: :c, is_recalled: true), :scooter(1, :front))
  expect stall(city, :c) == Stall { hours: 1, has_nothing_to_trade: true }

  city.fleet.add(sample(80), :slot(7, 11))
  expect stall(city, :c) == Stall { hours: 1, has_nothing_to_trade: false }
}

// `history` has the batch's count in vans at each minute since its recall, and is empty without
// one. This uses none of the code that it checks.
fn expected_stall(city: City, batch: Batch, history: [Int]) -> Stall? {
  latest = try history.last()
  minutes = history.count(count => count == latest) - 1
  if minutes < 60 or latest == 48 { return none }

  var is_any_ready = false, is_ridden = false
  for id, pack in city.fleet.packs {
    is_good = not pack.is_recalled and pack.temperature < 52_000
    if city.fleet.place(id) is :slot(_, _) and is_good and pack.charge >= city.terms.minimum * 900 {
      is_any_ready = true
    }

    if pack.batch == batch and city.fleet.place(id) is :scooter(_, _) { is_ridden = true }
  }

  Stall { hours: minutes / 60, has_nothing_to_trade: is_ridden and not is_any_ready }
}

test "through a night of recalls and cuts, each minute's warnings agree with a plain history" (
  seed: Int,
) {
  set_time_limit(120s)
  var city = City(:planned, seed), luck = random.new(seed)
  var histories = List.filled(6, List<Int>())
  city.now = luck.between(16 * 60, 24 * 60)
  for _ in 0..8 * 60 {
    while luck.below(30) == 0 {
      match luck.below(4) {
        0 => {
          is_cut = luck.below(3) > 0
          for site in Site.all { Command.set_cut(site, is_cut).apply(edit city) }
        }
        1 => Command.set_terms(Terms { minimum: luck.between(10, 20) * 5 }).apply(edit city)
        else => {
          (batch, is_recalled) = (Batch.all[luck.below(6)], luck.below(3) > 0)
          Command.set_recalled(batch, is_recalled).apply(edit city)
          edit history = histories[Int(batch)]
          if not is_recalled {
            history.clear()
          } else if history.is_empty() {
            history.push(count_in_vans(city.fleet, batch))
          }
        }
      }
    }

    city.step()
    for batch in Batch.all {
      edit history = histories[Int(batch)]
      if not history.is_empty() { history.push(count_in_vans(city.fleet, batch)) }

      expect stall(city, batch) == expected_stall(city, batch, history)
    }

    recalled = 48 * histories.count(history => not history.is_empty())
    expect overload(city) == if recalled > 120 { Overload { recalled, racks: 120 } } else { none }
  }
}
