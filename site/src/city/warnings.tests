import ../rules/fleet { Fleet }
import ../rules/samples { sample }

test "the vans are overloaded by one recalled pack more than their racks, and not before" {
  var city = City(:planned, 1)
  city.fleet = Fleet()
  expect overload(city) is none

  city.fleet.add(sample(50, degrees: 60, batch: :b), :slot(0, 0))
  for id in 0..120 {
    city.fleet.add(sample(50, is_recalled: true), :scooter(id, :front))
  }

  expect overload(city) is none

  city.fleet.add(sample(50, is_recalled: true), :van(0, 0))
  expect overload(city) == Overload { recalled: 121, racks: 120 }
  city.vans.truncate(1)
  expect overload(city) == Overload { recalled: 121, racks: 60 }
}
