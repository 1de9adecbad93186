import ../rules/samples { sample }

const evening = 18 * 60

fn scooter_with(percent: Int, is_recalled: Bool = false) -> Fleet {
  var fleet = Fleet()
  fleet.add(sample(percent, is_recalled: is_recalled), :scooter(0, :front))
  fleet
}

fn rider_at(x: Int, y: Int) -> Rider {
  Rider { ..Rider(0, 1), vehicle: Vehicle(streets.junction_at(x, y)) }
}

// The rider's minute in a city where every cabinet has power.
fn live_minute(edit rider: Rider, fleet: Fleet, now: Minute) -> Watts {
  if rider.decides_to_swap(fleet, now) { rider.set_off(rider.nearest(Site.all)) }
  rider.spend_minute(fleet, now)
}

test "a rider who runs low goes to the nearest cabinet and waits there" {
  var rider = rider_at(640, 258)
  expect live_minute(edit rider, scooter_with(10), evening) == 430
  expect rider.errand == :seeking(:wulin)
  for _ in 0..7 { _ = live_minute(edit rider, scooter_with(10), evening) }
  expect rider.errand == :waiting(:wulin, 2)
}

test "a flat scooter is pushed" {
  var rider = rider_at(640, 258)
  expect live_minute(edit rider, scooter_with(0), evening) == 0
  expect rider.vehicle.distance_to(Site.wulin.junction()) == 130 - 7
}

test "a rider brings in a recalled pack even when it's full and they're off work" {
  var rider = rider_at(640, 258)
  for _ in 0..600 {
    _ = live_minute(edit rider, scooter_with(100, is_recalled: true), 3 * 60 + 30)
  }

  expect rider.errand is :waiting(_, _)
}

test "a rider brings in an overheated pack at once" {
  var rider = rider_at(640, 258), fleet = scooter_with(100)
  fleet.overheat(0)
  _ = live_minute(edit rider, fleet, evening)
  expect rider.errand == :seeking(:wulin)
}
