// What a service van's crew does at a cabinet.
import ./custody { CabinetId, PackId, Place, VanId, slots_a_cabinet }
import ./fleet { Fleet, respects_locks }
import ./policy { Policy }

pub const racks_a_van = 60

// How many recalled packs the crew took away, how many spares they put in, and whether one of those
// relieved a worn pack.
pub data Work { collected: Size = 0, stocked: Size = 0, has_rotated: Bool = false }

pub fn cargo(fleet: Fleet, van: VanId) -> List<PackId> {
  var found = List<PackId>()
  for rack in 0..racks_a_van {
    if fleet.at(:van(van, rack)) is some(id) { found.push(id) }
  }

  found
}

fn freshest_spare(fleet: Fleet, van: VanId) -> PackId? {
  cargo(fleet, van).filter(id => not fleet.packs[id].is_locked()).min_by(id => fleet.packs[id].wear)
}

fn free_rack(fleet: Fleet, van: VanId) -> Place? {
  for rack in 0..racks_a_van {
    if fleet.at(:van(van, rack)) is none { return :van(van, rack) }
  }

  none
}

// How many of the cabinet's slots are waiting for something that this van can do.
pub fn jobs_at(fleet: Fleet, cabinet: CabinetId, van: VanId) -> Size {
  has_spare = freshest_spare(fleet, van) is not none
  can_collect = has_spare or free_rack(fleet, van) is not none
  var jobs = 0
  for number in 0..slots_a_cabinet {
    is_job = match fleet.at(:slot(cabinet, number)) {
      some(id) => fleet.packs[id].is_recalled and can_collect
      none => has_spare
    }

    if is_job { jobs += 1 }
  }

  jobs
}

pub fn visit(edit fleet: Fleet, cabinet: CabinetId, van: VanId, policy: Policy) -> Work {
  claim respects_locks(old fleet, fleet)

  var work = Work {}
  for number in 0..slots_a_cabinet {
    slot = Place.slot(cabinet, number)
    held = fleet.at(slot)
    if held is some(id) and not fleet.packs[id].is_recalled { continue }
    if freshest_spare(fleet, van) is some(spare) {
      fleet.restow(spare, slot)
      work.stocked += 1
    } else if held is some(id) and free_rack(fleet, van) is some(rack) {
      fleet.restow(id, rack)
    }

    if held is not none and fleet.at(slot) != held { work.collected += 1 }
  }

  if policy == :planned and worn_pack_to_rest(fleet, cabinet, van) is some((worn, spare)) {
    fleet.restow(spare, fleet.place(worn))
    work.has_rotated = true
  }

  work
}

// The cabinet's most worn pack, and a fresh spare to take its turn. The spare must have as much
// charge, so that rotating never costs a rider a pack.
fn worn_pack_to_rest(fleet: Fleet, cabinet: CabinetId, van: VanId) -> (PackId, PackId)? {
  spare = try freshest_spare(fleet, van)
  if fleet.packs[spare].is_worn() { return none }
  var tired = List<PackId>()
  for number in 0..slots_a_cabinet {
    id = fleet.at(:slot(cabinet, number)) else continue
    pack = fleet.packs[id]
    if pack.is_worn() and pack.charge <= fleet.packs[spare].charge { tired.push(id) }
  }

  (try tired.max_by(id => fleet.packs[id].wear), spare)
}
