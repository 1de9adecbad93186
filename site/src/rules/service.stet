// What a service van's crew does at a cabinet.
import ./custody { CabinetId, PackId, Place, ScooterId, VanId, slots_a_cabinet }
import ./fleet { Fleet, keeps_packs, respects_locks }

pub const racks_a_van = 60

// Only packs below this charge are rotated, so that it never takes a ready pack from a rider.
const rotates_below_percent = 35

// Vans carry worn packs from busy cabinets to quiet ones, and fresh packs the other way.
pub type Rotation = take_worn | leave_worn

// How many recalled packs the crew took away, how many spares they put in, and what they rotated.
pub data Work { collected: Size = 0, stocked: Size = 0, rotated: Rotation? = none }

pub fn cargo(fleet: Fleet, van: VanId) -> List<PackId> {
  var found = List<PackId>()
  for rack in 0..racks_a_van {
    if fleet.at(:van(van, rack)) is some(id) { found.push(id) }
  }

  found
}

fn spares(fleet: Fleet, van: VanId) -> List<PackId> {
  cargo(fleet, van).filter(id => not fleet.packs[id].is_locked())
}

fn fullest_spare(fleet: Fleet, van: VanId) -> PackId? {
  spares(fleet, van).max_by(id => fleet.packs[id].charge)
}

fn free_rack(fleet: Fleet, van: VanId) -> Place? {
  for rack in 0..racks_a_van {
    if fleet.at(:van(van, rack)) is none { return :van(van, rack) }
  }

  none
}

// How many of the cabinet's slots are waiting for something that this van can do.
pub fn jobs_at(fleet: Fleet, cabinet: CabinetId, van: VanId) -> Size {
  has_spare = fullest_spare(fleet, van) is not none
  can_collect = has_spare or free_rack(fleet, van) is not none
  var jobs = 0
  for number in 0..slots_a_cabinet {
    is_job = match fleet.at(:slot(cabinet, number)) {
      some(id) => fleet.packs[id].is_recalled and can_collect
      none => has_spare
    }

    if is_job { jobs += 1 }
  }

  jobs
}

pub fn visit(edit fleet: Fleet, cabinet: CabinetId, van: VanId, rotation: Rotation?) -> Work {
  claim fleet.packs == old fleet.packs and respects_locks(old fleet, fleet)
  claim every scooter: ScooterId { keeps_packs(old fleet, fleet, scooter) }

  var work = Work {}
  for number in 0..slots_a_cabinet {
    slot = Place.slot(cabinet, number)
    held = fleet.at(slot)
    if held is some(id) and not fleet.packs[id].is_recalled { continue }
    if fullest_spare(fleet, van) is some(spare) {
      fleet.restow(spare, slot)
      work.stocked += 1
    } else if held is some(id) and free_rack(fleet, van) is some(rack) {
      fleet.restow(id, rack)
    }

    if held is not none and fleet.at(slot) != held { work.collected += 1 }
  }

  if rotation is some(way) and packs_to_trade(fleet, cabinet, van, way) is some((leaving, spare)) {
    fleet.restow(spare, fleet.place(leaving))
    work.rotated = way
  }

  work
}

// A low pack to take from the cabinet, and a spare to leave. One is worn and the other isn't.
fn packs_to_trade(
  fleet: Fleet,
  cabinet: CabinetId,
  van: VanId,
  way: Rotation,
) -> (PackId, PackId)? {
  var low = List<PackId>()
  for number in 0..slots_a_cabinet {
    id = fleet.at(:slot(cabinet, number)) else continue
    if fleet.packs[id].percent() < rotates_below_percent { low.push(id) }
  }

  takes_worn = way == :take_worn
  leaving = low.first_where(id => fleet.packs[id].is_worn() == takes_worn)
  suitable = spares(fleet, van).filter(id => fleet.packs[id].is_worn() != takes_worn)
  (try leaving, try suitable.min_by(id => fleet.packs[id].charge))
}
