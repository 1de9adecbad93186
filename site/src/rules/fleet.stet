// Every pack and where it is. Other files can read a Fleet, but they can only change it through the
// methods here. So the planner merely proposes, and these methods refuse what breaks a rule.
import ./custody { CabinetId, Custody, PackId, Place, ScooterId, SlotNumber, slots_a_cabinet }
import ./pack { Airflow, Batch, Pack, Temperature, Watts, capacity }
import ./terms { Terms }

// How hot a pack gets when the operator simulates a cell fault.
const fault_temperature = 68_000

pub type Offer = one(PackId) | pair(PackId, PackId)

pub type Fleet { pub readonly packs: List<Pack>, pub readonly custody: Custody }
  // No pack is without a place.
  claim @packs.size == @custody.places.size

// Whether no pack has come or gone, and no recall has begun or ended.
pub spec fn keeps_recalls(before: Fleet, after: Fleet) -> Bool {
  after.packs.size == before.packs.size and every id, pack in before.packs {
    after.packs[id].batch == pack.batch and after.packs[id].is_recalled == pack.is_recalled
  }
}

// Whether the recalls stand, and each pack that was locked `before` is still locked `after`, has
// gained no charge, and is on no scooter but the one that it was already on.
pub spec fn respects_locks(before: Fleet, after: Fleet) -> Bool {
  keeps_recalls(before, after) and every id, pack in before.packs {
    if pack.is_locked() {
      after.packs[id].is_locked()
        and after.packs[id].charge <= pack.charge
        and (after.place(id) is not :scooter(_, _) or after.place(id) == before.place(id))
    }
  }
}

// Whether the scooter has the very packs that it had, each in the same bay.
pub spec fn keeps_packs(before: Fleet, after: Fleet, scooter: ScooterId) -> Bool {
  after.at(:scooter(scooter, :front)) == before.at(:scooter(scooter, :front))
    and after.at(:scooter(scooter, :rear)) == before.at(:scooter(scooter, :rear))
}

// Whether the scooter has as many packs as it had, and they meet these terms.
pub spec fn has_full_set(before: Fleet, after: Fleet, scooter: ScooterId, terms: Terms) -> Bool {
  front = after.at(:scooter(scooter, :front)) else return false
  if before.at(:scooter(scooter, :front)) is none or after.packs[front].percent() < terms.minimum {
    return false
  }

  rear = after.at(:scooter(scooter, :rear)) else return not before.needs_pair(scooter)
  before.needs_pair(scooter)
    and after.packs[rear].percent() >= terms.minimum
    and terms.are_matched(after.packs[front], after.packs[rear])
}

// The charge of the scooter's lowest pack, which is as far as it can go.
pub spec fn Fleet.lowest_on(self, scooter: ScooterId) -> Int {
  front = @at(:scooter(scooter, :front)) else return 0
  rear = @at(:scooter(scooter, :rear)) else front
  min(@packs[front].charge, @packs[rear].charge)
}

pub spec fn Fleet.has_locked_pack(self, scooter: ScooterId) -> Bool {
  any bay: custody.Bay {
    @at(:scooter(scooter, bay)) is some(id) and @packs[id].is_locked()
  }
}

// Whether a swap has given the scooter more charge, or rid it of a recalled or overheated pack.
pub spec fn is_better_off(before: Fleet, after: Fleet, scooter: ScooterId) -> Bool {
  after.lowest_on(scooter) > before.lowest_on(scooter) or before.has_locked_pack(scooter)
}

pub fn Fleet.new() -> Fleet { Fleet { packs: [], custody: Custody() } }

pub fn Fleet.place(self, id: PackId) -> Place { @custody.places[id] }

pub fn Fleet.at(self, place: Place) -> PackId? { @custody.at(place) }

pub fn Fleet.pack_in(self, cabinet: CabinetId, number: SlotNumber) -> Pack? {
  claim every id, pack in @packs {
    if @place(id) == :slot(cabinet, number) { result == pack }
  }

  claim (result is none) == not @custody.places.has(:slot(cabinet, number))

  @packs[try @at(:slot(cabinet, number))]
}

pub fn Fleet.is_on_scooter(self, id: PackId) -> Bool { @place(id) is :scooter(_, _) }

pub fn Fleet.is_recalled(self, batch: Batch) -> Bool {
  @packs.any(pack => pack.batch == batch and pack.is_recalled)
}

pub spec fn Fleet.is_carried_by(self, id: PackId, scooter: ScooterId) -> Bool {
  @place(id) is :scooter(holder, _) and holder == scooter
}

pub spec fn Fleet.is_in_cabinet(self, id: PackId, cabinet: CabinetId) -> Bool {
  @place(id) is :slot(holder, _) and holder == cabinet
}

pub fn Fleet.needs_pair(self, scooter: ScooterId) -> Bool {
  @at(:scooter(scooter, :rear)) is not none
}

pub fn Fleet.packs_on(self, scooter: ScooterId) -> List<PackId> {
  front = @at(:scooter(scooter, :front)) else return []
  if @at(:scooter(scooter, :rear)) is some(rear) { [front, rear] } else { [front] }
}

// This is for stocking the city before its first minute.
pub fn Fleet.add(edit self, pack: Pack, place: Place) {
  @custody.add(place)
  @packs.push(pack)
}

pub fn Fleet.can_hand_out(self, id: PackId, cabinet: CabinetId, terms: Terms) -> Bool {
  id < @packs.size
    and @place(id) is :slot(holder, _)
    and holder == cabinet
    and terms.is_ready(@packs[id])
}

spec fn Fleet.is_fit(self, id: PackId, cabinet: CabinetId, minimum: Int) -> Bool {
  pack = @packs.get(id) else return false
  @is_in_cabinet(id, cabinet)
    and not pack.is_recalled
    and pack.degrees() < 52
    and pack.percent() >= minimum
}

// Whether this is a whole set of packs that the cabinet may give to the scooter.
pub fn Fleet.allows(
  self,
  offer: Offer,
  cabinet: CabinetId,
  scooter: ScooterId,
  terms: Terms,
) -> Bool {
  // Other claims say that a rider gets whatever this allows, so it mustn't refuse too much either.
  spec has_front = @custody.holders.has(:scooter(scooter, :front))
  spec has_rear = @custody.holders.has(:scooter(scooter, :rear))
  claim result
    == (has_front and match offer {
      :one(id) => not has_rear and @is_fit(id, cabinet, terms.minimum)
      :pair(first, second) => has_rear
        and first != second
        and @is_fit(first, cabinet, terms.minimum)
        and @is_fit(second, cabinet, terms.minimum)
        and terms.are_matched(@packs[first], @packs[second])
    })

  if @at(:scooter(scooter, :front)) is none { return false }
  match offer {
    :one(id) => not @needs_pair(scooter) and @can_hand_out(id, cabinet, terms)
    :pair(first, second) => @needs_pair(scooter)
      and first != second
      and @can_hand_out(first, cabinet, terms)
      and @can_hand_out(second, cabinet, terms)
      and terms.are_matched(@packs[first], @packs[second])
  }
}

// The charge of the offer's lowest pack.
pub fn Fleet.lowest_in(self, offer: Offer) -> Int {
  match offer {
    :one(id) => @packs[id].charge
    :pair(first, second) => min(@packs[first].charge, @packs[second].charge)
  }
}

// Whether the offer would take the scooter further, or rid it of a recalled or overheated pack.
pub fn Fleet.is_improvement(self, offer: Offer, scooter: ScooterId) -> Bool {
  claim result
    == (@at(:scooter(scooter, :front)) is not none
      and (@lowest_in(offer) > @lowest_on(scooter) or @has_locked_pack(scooter)))

  @packs_on(scooter).any(id => @packs[id].is_locked() or @packs[id].charge < @lowest_in(offer))
}

// Trades a scooter's packs for those on offer, and puts the old ones in their slots. If the offer
// isn't allowed, the rider keeps the old ones, and this returns false.
pub fn Fleet.swap(
  edit self,
  offer: Offer,
  cabinet: CabinetId,
  scooter: ScooterId,
  terms: Terms,
) -> Bool {
  claim result == old @allows(offer, cabinet, scooter, terms)
  claim if not result { identical(self, old self) }
  claim @packs == old @packs and respects_locks(old self, self)
  claim @needs_pair(scooter) == old @needs_pair(scooter)

  // Whatever the rider leaves with came from this cabinet, is safe and has the minimum charge.
  claim if result {
    every id, pack in @packs {
      if @is_carried_by(id, scooter) {
        (old self).can_hand_out(id, cabinet, terms)
          and not pack.is_recalled
          and not pack.is_overheated()
          and pack.percent() >= terms.minimum
      }
    }
  }

  // No other rider's packs change, and nothing goes into a van.
  claim every id in 0..@packs.size {
    if @place(id) != old @place(id) {
      (@is_carried_by(id, scooter) and old @is_in_cabinet(id, cabinet))
        or (@is_in_cabinet(id, cabinet) and old @is_carried_by(id, scooter))
    }
  }

  // A rider who needs two leaves with two that match, and any other with one.
  claim if result { has_full_set(old self, self, scooter, terms) }

  claim if result { @lowest_on(scooter) == (old self).lowest_in(offer) }
  claim every other: ScooterId { other == scooter or keeps_packs(old self, self, other) }

  if not @allows(offer, cabinet, scooter, terms) { return false }
  old_front = @at(:scooter(scooter, :front)) else never
  match offer {
    :one(id) => @custody.exchange(old_front, id)
    :pair(first, second) => {
      old_rear = @at(:scooter(scooter, :rear)) else never
      @custody.exchange(old_front, first)
      @custody.exchange(old_rear, second)
    }
  }

  true
}

// Charges a cabinet's packs for a minute. `plan` has the watts for each slot, and the result is
// what the cabinet drew.
pub fn Fleet.charge(edit self, cabinet: CabinetId, plan: [Watts], limit: Size) -> Size {
  claim result <= limit
  claim @packs.sum(pack => pack.charge) == old @packs.sum(pack => pack.charge) + result
  claim identical(@custody, old @custody) and respects_locks(old self, self)
  claim every id, pack in old @packs {
    if pack.is_locked() or pack.degrees() >= 40 or not @is_in_cabinet(id, cabinet) {
      @packs[id] == pack
    }
  }

  // A plan that's within the limit is carried out in full, as far as each pack can take it.
  claim if plan.size == slots_a_cabinet and plan.sum() <= limit {
    every id, pack in old @packs {
      if @place(id) is :slot(holder, number) and holder == cabinet and pack.may_charge() {
        @packs[id].charge == min(pack.charge + plan[number], capacity)
      }
    }
  }

  var drawn: Size = 0
  for number in 0..min(plan.size, slots_a_cabinet) {
    invariant drawn <= plan[..number].sum()
    invariant every id, pack in old @packs {
      if @place(id) is :slot(holder, at) and holder == cabinet and at < number {
        if plan.sum() <= limit and pack.may_charge() {
          @packs[id].charge == min(pack.charge + plan[at], capacity)
        }
      } else {
        @packs[id] == pack
      }
    }

    id = @at(:slot(cabinet, number)) else continue
    drawn += @packs[id].take_in(min(plan[number], limit - drawn))
  }

  drawn
}

// Drives a scooter for a minute, drawing `watts` from each of its packs.
pub fn Fleet.drive(edit self, scooter: ScooterId, watts: Watts) {
  claim identical(@custody, old @custody) and respects_locks(old self, self)
  claim every id, pack in old @packs { @packs[id].charge <= pack.charge }
  claim every id, pack in old @packs { @is_carried_by(id, scooter) or @packs[id] == pack }

  if @at(:scooter(scooter, :front)) is some(id) { @packs[id].give_out(watts) }
  if @at(:scooter(scooter, :rear)) is some(id) { @packs[id].give_out(watts) }
}

// Lets every pack spend a minute in this air.
pub fn Fleet.settle_heat(edit self, air: Temperature) {
  claim identical(@custody, old @custody) and keeps_recalls(old self, self)
  claim every id, pack in old @packs { @packs[id].charge == pack.charge }

  for id in 0..@packs.size {
    airflow: Airflow = if @custody.places[id] is :slot(_, _) { :fanned } else { :still }
    @packs[id].temperature = @packs[id].temperature_after(air, airflow)
  }
}

pub fn Fleet.set_recalled(edit self, batch: Batch, is_recalled: Bool) {
  claim identical(@custody, old @custody)
  claim every id, pack in old @packs {
    @packs[id] == if pack.batch == batch { Pack { ..pack, is_recalled } } else { pack }
  }

  for edit pack in @packs {
    if pack.batch == batch { pack.is_recalled = is_recalled }
  }
}

pub fn Fleet.overheat(edit self, id: PackId) {
  require id < @packs.size
  claim @packs[id].is_overheated()
  claim every other, pack in old @packs {
    @packs[other]
      == if other == id { Pack { ..pack, temperature: @packs[id].temperature } } else { pack }
  }

  claim identical(@custody, old @custody) and respects_locks(old self, self)

  @packs[id].temperature = max(@packs[id].temperature, fault_temperature)
}

// A van's crew puts a pack in another slot or rack, and whatever was there goes where it came from.
// They never touch a scooter, so `swap` is the only way onto one.
pub fn Fleet.restow(edit self, id: PackId, to: Place) {
  require id < @packs.size and not @is_on_scooter(id) and to is not :scooter(_, _)
  claim @place(id) == to
  claim every other, from in old @custody.places {
    other == id or @place(other) == if from == to { old @place(id) } else { from }
  }

  claim @packs == old @packs and respects_locks(old self, self)
  claim every other in 0..@packs.size {
    if @is_on_scooter(other) or old @is_on_scooter(other) { @place(other) == old @place(other) }
  }

  claim every scooter: ScooterId { keeps_packs(old self, self, scooter) }

  if @at(to) is some(other) { @custody.exchange(id, other) } else { @custody.move(id, to) }
}
