// Choosing which packs a rider gets.
import ./custody { CabinetId, PackId, ScooterId, slots_a_cabinet }
import ./fleet { Fleet, Offer }
import ./policy { Policy }
import ./terms { Terms }

pub fn ready_packs(fleet: Fleet, cabinet: CabinetId, terms: Terms) -> List<PackId> {
  claim every id in result { fleet.can_hand_out(id, cabinet, terms) }
  claim result.all_distinct(id => id)
  claim every i, later in result {
    every earlier in result[..i] { slot_of(earlier, fleet) < slot_of(later, fleet) }
  }

  claim every id in 0..fleet.packs.size {
    if fleet.can_hand_out(id, cabinet, terms) { result.has(id) }
  }

  var ready = List<PackId>()
  for number in 0..slots_a_cabinet {
    invariant every id in ready {
      fleet.can_hand_out(id, cabinet, terms) and fleet.place(id) is :slot(_, at) and at < number
    }

    invariant every id in 0..fleet.packs.size {
      if fleet.can_hand_out(id, cabinet, terms)
          and fleet.place(id) is :slot(_, at)
          and at < number {
        ready.has(id)
      }
    }

    id = fleet.at(:slot(cabinet, number)) else continue
    if terms.is_ready(fleet.packs[id]) { ready.push(id) }
  }

  ready
}

spec fn is_unrecalled_in(cabinet: CabinetId, id: PackId, fleet: Fleet) -> Bool {
  id < fleet.packs.size and fleet.is_in_cabinet(id, cabinet) and not fleet.packs[id].is_recalled
}

// Whether the cabinet holds fewer packs than the scooter needs, not counting recalled ones. A low
// or overheated pack counts, since waiting can mend that.
pub fn is_bare(fleet: Fleet, cabinet: CabinetId, scooter: ScooterId) -> Bool {
  spec has_one = any id: PackId { is_unrecalled_in(cabinet, id, fleet) }
  spec has_two = any one: PackId {
    any other: PackId {
      one != other
        and is_unrecalled_in(cabinet, one, fleet)
        and is_unrecalled_in(cabinet, other, fleet)
    }
  }

  spec need = fleet.packs_on(scooter).size
  claim result == ((need >= 1 and not has_one) or (need == 2 and not has_two))

  var held = List<PackId>()
  for number in 0..slots_a_cabinet {
    invariant every id: PackId {
      held.has(id) == (is_unrecalled_in(cabinet, id, fleet) and slot_of(id, fleet) < number)
    }

    id = fleet.at(:slot(cabinet, number)) else continue
    if not fleet.packs[id].is_recalled { held.push(id) }
  }

  prove if held.size >= 1 { is_unrecalled_in(cabinet, held[0], fleet) }
  prove if held.size >= 2 {
    held[0] != held[1] and is_unrecalled_in(cabinet, held[1], fleet)
  }

  held.size < fleet.packs_on(scooter).size
}

// The best offer that the cabinet can make to this scooter.
pub fn choose(
  fleet: Fleet,
  cabinet: CabinetId,
  scooter: ScooterId,
  terms: Terms,
  policy: Policy,
) -> Offer? {
  claim if result is some(offer) { fleet.allows(offer, cabinet, scooter, terms) }

  // Nobody is turned away from a cabinet that has something for them.
  claim if result is none {
    every offer: Offer { not fleet.allows(offer, cabinet, scooter, terms) }
  }

  var ready = ready_packs(fleet, cabinet, terms)
  ready.sort_by(id => policy.rank(fleet.packs[id]))
  earliest_offer(ready, fleet, scooter, terms)
}

// Whether one pack goes before another as a last resort: it has more charge, or as much and a lower
// slot.
spec fn goes_before(one: PackId, other: PackId, fleet: Fleet) -> Bool {
  (charge, other_charge) = (fleet.packs[one].charge, fleet.packs[other].charge)
  charge > other_charge or (charge == other_charge and slot_of(one, fleet) < slot_of(other, fleet))
}

spec fn slot_of(id: PackId, fleet: Fleet) -> Int {
  if fleet.place(id) is :slot(_, number) { number } else { slots_a_cabinet }
}

spec fn is_fullest_first(ids: [PackId], fleet: Fleet) -> Bool {
  every later in 0..ids.size {
    every earlier in 0..later { goes_before(ids[earlier], ids[later], fleet) }
  }
}

// Whether one offer's first pack goes before the other's, or it's the same and its second does.
pub spec fn offer_goes_before(one: Offer, other: Offer, fleet: Fleet) -> Bool {
  match (one, other) {
    (:one(id), :one(other_id)) => goes_before(id, other_id, fleet)
    (:pair(first, second), :pair(other_first, other_second)) => {
      goes_before(first, other_first, fleet)
        or (first == other_first and goes_before(second, other_second, fleet))
    }
    else => false
  }
}

// The fullest pack or pair that these terms allow, whatever its wear. A last resort's terms have
// their own minimum, so packs that are ready by those may be ones that the page calls low.
pub fn fullest(fleet: Fleet, cabinet: CabinetId, scooter: ScooterId, terms: Terms) -> Offer? {
  claim if result is some(offer) { fleet.allows(offer, cabinet, scooter, terms) }
  claim every other: Offer {
    if fleet.allows(other, cabinet, scooter, terms) {
      result is some(offer) and (offer == other or offer_goes_before(offer, other, fleet))
    }
  }

  claim if result is some(:pair(first, second)) { goes_before(first, second, fleet) }

  // No other pair would take the scooter further, though the fullest goes by its fuller pack.
  claim every other: Offer {
    if fleet.allows(other, cabinet, scooter, terms) and result is some(offer) {
      fleet.lowest_in(offer) >= fleet.lowest_in(other)
    }
  }

  // The packs come in the order of their slots, and the sort leaves a tie that way.
  var allowed = ready_packs(fleet, cabinet, terms)
  allowed.sort_by(id => -fleet.packs[id].charge)
  prove is_fullest_first(allowed, fleet)
  earliest_offer(allowed, fleet, scooter, terms)
}

// The earliest of these packs, or their earliest pair if the scooter needs two.
fn earliest_offer(ids: [PackId], fleet: Fleet, scooter: ScooterId, terms: Terms) -> Offer? {
  if fleet.at(:scooter(scooter, :front)) is none { return none }
  if not fleet.needs_pair(scooter) { return :one(try ids.first()) }
  (first, second) = try matched_pair(ids, fleet, terms)
  :pair(first, second)
}

// The earliest of these packs that has a match among them, and its earliest match.
pub fn matched_pair(ids: [PackId], fleet: Fleet, terms: Terms) -> (PackId, PackId)? {
  require every id in ids { id < fleet.packs.size }
  claim if result is some((first, second)) {
    ids.has(first) and ids.has(second) and is_pair(first, second, fleet, terms)
  }

  claim if result is none {
    every first in ids {
      every second in ids { not is_pair(first, second, fleet, terms) }
    }
  }

  claim if is_fullest_first(ids, fleet) and result is some((first, second)) {
    every one in ids {
      every other in ids {
        if is_pair(one, other, fleet, terms) {
          goes_before(first, one, fleet)
            or (first == one and (second == other or goes_before(second, other, fleet)))
        }
      }
    }
  }

  for first in ids {
    second = ids.first_where(id => is_pair(first, id, fleet, terms)) else continue
    return (first, second)
  }

  none
}

fn is_pair(first: PackId, second: PackId, fleet: Fleet, terms: Terms) -> Bool {
  first != second and terms.are_matched(fleet.packs[first], fleet.packs[second])
}
