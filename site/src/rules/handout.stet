// Choosing which packs a rider gets.
import ./custody { CabinetId, PackId, ScooterId, slots_a_cabinet }
import ./fleet { Fleet, Offer }
import ./policy { Policy }
import ./terms { Terms }

pub fn ready_packs(fleet: Fleet, cabinet: CabinetId, terms: Terms) -> List<PackId> {
  claim every id in result { fleet.can_hand_out(id, cabinet, terms) }
  claim result.all_distinct(id => id)
  claim every id in 0..fleet.packs.size {
    if fleet.can_hand_out(id, cabinet, terms) { result.has(id) }
  }

  var ready = List<PackId>()
  for number in 0..slots_a_cabinet {
    invariant every id in ready {
      fleet.can_hand_out(id, cabinet, terms) and fleet.place(id) is :slot(_, at) and at < number
    }

    invariant every id in 0..fleet.packs.size {
      if fleet.can_hand_out(id, cabinet, terms)
          and fleet.place(id) is :slot(_, at)
          and at < number {
        ready.has(id)
      }
    }

    id = fleet.at(:slot(cabinet, number)) else continue
    if terms.is_ready(fleet.packs[id]) { ready.push(id) }
  }

  ready
}

// The best offer that the cabinet can make to this scooter.
pub fn choose(
  fleet: Fleet,
  cabinet: CabinetId,
  scooter: ScooterId,
  terms: Terms,
  policy: Policy,
) -> Offer? {
  claim if result is some(offer) { fleet.allows(offer, cabinet, scooter, terms) }

  // Nobody is turned away from a cabinet that has something for them.
  claim if result is none {
    every offer: Offer { not fleet.allows(offer, cabinet, scooter, terms) }
  }

  var ready = ready_packs(fleet, cabinet, terms)
  ready.sort_by(id => policy.rank(fleet.packs[id]))
  earliest_offer(ready, fleet, scooter, terms)
}

// The fullest pack or pair that these terms allow, whatever its wear.
pub fn fullest(fleet: Fleet, cabinet: CabinetId, scooter: ScooterId, terms: Terms) -> Offer? {
  // The packs come in the order of their slots, and the sort leaves a tie that way.
  var ready = ready_packs(fleet, cabinet, terms)
  ready.sort_by(id => -fleet.packs[id].charge)
  earliest_offer(ready, fleet, scooter, terms)
}

// The earliest of these packs, or their earliest pair if the scooter needs two.
fn earliest_offer(ids: [PackId], fleet: Fleet, scooter: ScooterId, terms: Terms) -> Offer? {
  if fleet.at(:scooter(scooter, :front)) is none { return none }
  if not fleet.needs_pair(scooter) { return :one(try ids.first()) }
  (first, second) = try matched_pair(ids, fleet, terms)
  :pair(first, second)
}

// The earliest of these packs that has a match among them, and its earliest match.
pub fn matched_pair(ids: [PackId], fleet: Fleet, terms: Terms) -> (PackId, PackId)? {
  require every id in ids { id < fleet.packs.size }
  claim if result is some((first, second)) {
    ids.has(first) and ids.has(second) and is_pair(first, second, fleet, terms)
  }

  claim if result is none {
    every first in ids {
      every second in ids { not is_pair(first, second, fleet, terms) }
    }
  }

  for first in ids {
    second = ids.first_where(id => is_pair(first, id, fleet, terms)) else continue
    return (first, second)
  }

  none
}

fn is_pair(first: PackId, second: PackId, fleet: Fleet, terms: Terms) -> Bool {
  first != second and terms.are_matched(fleet.packs[first], fleet.packs[second])
}
