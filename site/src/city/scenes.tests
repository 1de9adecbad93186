// Small cities for the tests of where riders go and how they're served.
import ../rules/fleet { Fleet }
import ../rules/policy { Policy }
import ../rules/samples { sample }
import ./city { City }
import ./rider { Rider }
import ./sites { Site }

// A city with no packs, riders or vans. A test that uses it runs once under each policy.
pub fn empty_city() -> City {
  City { policy: each(Policy.planned, :ordinary), fleet: Fleet(), riders: [], vans: [] }
}

// A rider who has just begun to wait at this cabinet.
pub fn arrived_at(site: Site, id: Size) -> Rider {
  var rider = Rider(id, 1)
  rider.set_off(site)
  while rider.errand is :seeking(_) { _ = rider.spend_minute(Fleet(), 0) }
  rider
}

// Hubin Road holds packs with these charges. Riders stand beside it, each with this many packs,
// which have overheated so that they all set off in the next minute. Every cabinet has two flat
// packs as well, from batch F, so that none is bare.
pub fn beside_hubin(percents: [Int], needs: [Int]) -> City {
  var city = empty_city()
  for number, percent in percents { city.fleet.add(sample(percent), :slot(1, number)) }
  for id, need in needs {
    city.riders.push(arrived_at(:hubin, id))
    city.riders[id].ride_off()
    city.fleet.add(sample(50, degrees: 60), :scooter(id, :front))
    if need == 2 { city.fleet.add(sample(50), :scooter(id, :rear)) }
  }

  for cabinet in 0..8 {
    for number in 10..12 { city.fleet.add(sample(0, batch: :f), :slot(cabinet, number)) }
  }

  city
}
