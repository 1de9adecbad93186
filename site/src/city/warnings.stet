// The signs that a recall is stuck.
import ../rules/service { racks_a_van }
import ./city { City }

pub data Overload { recalled: Int, racks: Int }

// This is none if the vans have a rack for every recalled pack.
pub fn overload(city: City) -> Overload? {
  recalled = city.fleet.packs.count(pack => pack.is_recalled)
  racks = city.vans.size * racks_a_van
  if recalled > racks { Overload { recalled, racks } } else { none }
}
