// The signs that a recall is stuck.
import ../rules/census
import ../rules/pack { Batch }
import ../rules/service { racks_a_van }
import ./city { City }

pub data Overload { recalled: Int, racks: Int }

// This is none if the vans have a rack for every recalled pack.
pub fn overload(city: City) -> Overload? {
  recalled = city.fleet.packs.count(pack => pack.is_recalled)
  racks = city.vans.size * racks_a_van
  if recalled > racks { Overload { recalled, racks } } else { none }
}

pub data Stall { hours: Int, has_nothing_to_trade: Bool }

// This is none unless the batch is recalled, is still out, and has waited an hour or more.
pub fn stall(city: City, batch: Batch) -> Stall? {
  hours = (city.now - try city.waiting_since.get(batch)) / 60
  if hours < 1 { return none }
  found = census.of_batch(city.fleet, batch)
  if found.is_all_in_vans() { return none }
  Stall { hours, has_nothing_to_trade: found.on_scooters > 0 and city.ready_count() == 0 }
}
