// The signs that a recall is stuck.
import ../rules/census
import ../rules/pack { Batch }
import ../rules/service { racks_a_van }
import ./city { City }

pub data Overload { recalled: Int, racks: Int }

// This is none if the vans have a rack for every recalled pack.
pub fn overload(city: City) -> Overload? {
  spec wanted = city.fleet.packs.filter(pack => pack.is_recalled).size
  claim (result is none) == (wanted <= 60 * city.vans.size)
  claim if result is some(found) {
    found.recalled == wanted and found.racks == 60 * city.vans.size
  }

  recalled = city.fleet.packs.count(pack => pack.is_recalled)
  racks = city.vans.size * racks_a_van
  if recalled > racks { Overload { recalled, racks } } else { none }
}

pub data Stall { hours: Int, has_nothing_to_trade: Bool }

// This is none unless the batch is recalled, is still out, and has waited an hour or more.
pub fn stall(city: City, batch: Batch) -> Stall? {
  spec is_out = any id, pack in city.fleet.packs {
    pack.batch == batch and city.fleet.place(id) is not :van(_, _)
  }

  spec is_ridden = any id, pack in city.fleet.packs {
    pack.batch == batch and city.fleet.is_on_scooter(id)
  }

  spec is_any_ready = any id, pack in city.fleet.packs {
    city.fleet.place(id) is :slot(_, _) and city.terms.is_ready(pack)
  }

  spec clock = city.recall_clocks.running_since(batch, city.fleet)
  claim (result is not none) == (is_out and clock is some(since) and city.now >= since + 60)
  claim if result is some(found) and clock is some(since) {
    found.hours * 60 <= city.now - since < (found.hours + 1) * 60
      and found.has_nothing_to_trade == (is_ridden and not is_any_ready)
  }

  hours = (city.now - try city.recall_clocks.running_since(batch, city.fleet)) / 60
  if hours < 1 { return none }
  found = census.of_batch(city.fleet, batch)
  if found.is_all_in_vans() { return none }
  Stall { hours, has_nothing_to_trade: found.on_scooters > 0 and city.ready_count() == 0 }
}
