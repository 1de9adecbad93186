// What a service van's crew does at a cabinet.
import ./custody { CabinetId, PackId, Place, ScooterId, SlotNumber, VanId, slots_a_cabinet }
import ./fleet { Fleet, keeps_packs, respects_locks }

pub const racks_a_van = 60

// Only packs below this charge are rotated, so that it never takes a ready pack from a rider.
const rotates_below_percent = 35

// Vans carry worn packs from busy cabinets to quiet ones, and fresh packs the other way.
pub type Rotation = take_worn | leave_worn

// How many recalled packs the crew took away, how many spares they put in, and what they rotated.
pub data Work { collected: Size = 0, stocked: Size = 0, rotated: Rotation? = none }

pub fn cargo(fleet: Fleet, van: VanId) -> List<PackId> {
  var found = List<PackId>()
  for rack in 0..racks_a_van {
    if fleet.at(:van(van, rack)) is some(id) { found.push(id) }
  }

  found
}

spec fn is_spare(id: PackId, fleet: Fleet, van: VanId) -> Bool {
  id < fleet.packs.size
    and not fleet.packs[id].is_locked()
    and fleet.place(id) is :van(holder, rack)
    and holder == van
    and rack < racks_a_van
}

fn spares(fleet: Fleet, van: VanId) -> List<PackId> {
  claim every id in result { is_spare(id, fleet, van) }
  claim result.is_empty() == has_no_spare(fleet, van)

  cargo(fleet, van).filter(id => not fleet.packs[id].is_locked())
}

fn fullest_spare(fleet: Fleet, van: VanId) -> PackId? {
  claim if result is some(id) {
    is_spare(id, fleet, van) and not has_no_spare(fleet, van)
  } else {
    has_no_spare(fleet, van)
  }

  spares(fleet, van).max_by(id => fleet.packs[id].charge)
}

fn free_rack(fleet: Fleet, van: VanId) -> Place? {
  claim if result is some(place) {
    fleet.at(place) is none
      and place is :van(holder, rack)
      and holder == van
      and rack < racks_a_van
      and not is_full(fleet, van)
  } else {
    is_full(fleet, van)
  }

  for rack in 0..racks_a_van {
    if fleet.at(:van(van, rack)) is none { return :van(van, rack) }
  }

  none
}

// How many of the cabinet's slots are waiting for something that this van can do.
pub fn jobs_at(fleet: Fleet, cabinet: CabinetId, van: VanId) -> Size {
  has_spare = fullest_spare(fleet, van) is not none
  can_collect = has_spare or free_rack(fleet, van) is not none
  var jobs = 0
  for number in 0..slots_a_cabinet {
    is_job = match fleet.at(:slot(cabinet, number)) {
      some(id) => fleet.packs[id].is_recalled and can_collect
      none => has_spare
    }

    if is_job { jobs += 1 }
  }

  jobs
}

// Whether a crew can reach this place from its van, when it has stopped at this cabinet.
spec fn is_in_reach(place: Place, cabinet: CabinetId, van: VanId) -> Bool {
  match place {
    :slot(holder, _) => holder == cabinet
    :van(holder, rack) => holder == van and rack < racks_a_van
    :scooter(_, _) => false
  }
}

// Whether each pack that has moved went between this cabinet and this van, and had a reason to.
spec fn are_fair_moves(before: Fleet, after: Fleet, cabinet: CabinetId, van: VanId) -> Bool {
  after.packs == before.packs and every id, pack in before.packs {
    (from, to) = (before.place(id), after.place(id))
    if to != from {
      is_in_reach(from, cabinet, van)
        and is_in_reach(to, cabinet, van)
        and if from is :van(_, _) {
          not pack.is_locked()
        } else {
          to is :van(_, _) and (pack.is_recalled or pack.percent() < 35)
        }
    }
  }
}

spec fn has_no_spare(fleet: Fleet, van: VanId) -> Bool {
  every rack in 0..racks_a_van {
    if fleet.at(:van(van, rack)) is some(id) { fleet.packs[id].is_locked() }
  }
}

spec fn is_full(fleet: Fleet, van: VanId) -> Bool {
  every rack in 0..racks_a_van { fleet.at(:van(van, rack)) is not none }
}

// Whether the slot holds a pack that isn't recalled, or else the van can do no more for it.
spec fn is_seen_to(slot: Place, fleet: Fleet, van: VanId) -> Bool {
  id = fleet.at(slot) else return has_no_spare(fleet, van)
  not fleet.packs[id].is_recalled or (has_no_spare(fleet, van) and is_full(fleet, van))
}

pub fn visit(edit fleet: Fleet, cabinet: CabinetId, van: VanId, rotation: Rotation?) -> Work {
  claim fleet.packs == old fleet.packs and respects_locks(old fleet, fleet)
  claim every scooter: ScooterId { keeps_packs(old fleet, fleet, scooter) }
  claim are_fair_moves(old fleet, fleet, cabinet, van)
  claim every number: SlotNumber { is_seen_to(:slot(cabinet, number), fleet, van) }

  var work = Work {}
  for number in 0..slots_a_cabinet {
    invariant are_fair_moves(old fleet, fleet, cabinet, van)
    invariant every id in 0..fleet.packs.size {
      if fleet.place(id) is :van(_, _) and old fleet.place(id) is not :van(_, _) {
        fleet.packs[id].is_recalled
      }
    }

    invariant every earlier in 0..number { is_seen_to(:slot(cabinet, earlier), fleet, van) }

    slot = Place.slot(cabinet, number)
    held = fleet.at(slot)
    if held is some(id) and not fleet.packs[id].is_recalled { continue }
    if fullest_spare(fleet, van) is some(spare) {
      fleet.restow(spare, slot)
      work.stocked += 1
    } else if held is some(id) and free_rack(fleet, van) is some(rack) {
      fleet.restow(id, rack)
    }

    if held is not none and fleet.at(slot) != held { work.collected += 1 }
  }

  prove every number: SlotNumber { is_seen_to(:slot(cabinet, number), fleet, van) }
  if rotation is some(way) and packs_to_trade(fleet, cabinet, van, way) is some((leaving, spare)) {
    fleet.restow(spare, fleet.place(leaving))
    work.rotated = way
  }

  work
}

// A low pack to take from the cabinet, and a spare to leave. One is worn and the other isn't.
fn packs_to_trade(
  fleet: Fleet,
  cabinet: CabinetId,
  van: VanId,
  way: Rotation,
) -> (PackId, PackId)? {
  claim if result is some((leaving, spare)) {
    leaving < fleet.packs.size
      and fleet.is_in_cabinet(leaving, cabinet)
      and fleet.packs[leaving].percent() < 35
      and is_spare(spare, fleet, van)
      and not has_no_spare(fleet, van)
  }

  var low = List<PackId>()
  for number in 0..slots_a_cabinet {
    id = fleet.at(:slot(cabinet, number)) else continue
    if fleet.packs[id].percent() < rotates_below_percent { low.push(id) }
  }

  takes_worn = way == :take_worn
  leaving = low.first_where(id => fleet.packs[id].is_worn() == takes_worn)
  suitable = spares(fleet, van).filter(id => fleet.packs[id].is_worn() != takes_worn)
  (try leaving, try suitable.min_by(id => fleet.packs[id].charge))
}
