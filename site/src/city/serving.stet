// What happens to the riders who are waiting at a cabinet.
part of city

// The cabinet that has this slot, or at which this scooter's rider is waiting.
spec fn City.cabinet_at(self, place: Place) -> CabinetId? {
  match place {
    :slot(cabinet, _) => cabinet
    :scooter(id, _) => @riders.get(id)?.waiting_site()?.cabinet()
    :van(_, _) => none
  }
}

spec fn City.are_at_one_cabinet(self, one: Place, other: Place) -> Bool {
  @cabinet_at(one) is not none and @cabinet_at(one) == @cabinet_at(other)
}

// Whether Last resort is on, and this rider has waited their ten minutes.
spec fn City.is_due_last_resort(self, id: ScooterId) -> Bool {
  @terms.has_last_resort
    and id < @riders.size
    and @riders[id].errand is :waiting(_, minutes)
    and minutes >= 10
}

// What a last resort has to meet. The claims use this, and share no code with what they check.
spec fn from_half(terms: Terms) -> Terms { Terms { ..terms, minimum: 50 } }

fn City.serve_riders(edit self) {
  claim @fleet.packs == old @fleet.packs and respects_locks(old @fleet, @fleet)
  claim every scooter: ScooterId {
    keeps_packs(old @fleet, @fleet, scooter)
      or has_full_set(old @fleet, @fleet, scooter, old @terms)
      or ((old self).is_due_last_resort(scooter)
        and has_full_set(old @fleet, @fleet, scooter, from_half(old @terms))
        and is_better_off(old @fleet, @fleet, scooter))
  }

  claim every id, from in old @fleet.custody.places {
    @fleet.place(id) == from or (old self).are_at_one_cabinet(from, @fleet.place(id))
  }

  claim every id, rider in old @riders {
    if rider.waiting_site() is some(site) { City.serve(id: id, site: site) called }
  }

  // Nobody gets a turn before a rider who has waited longer.
  claim before City.serve(_, id, _) {
    id < old @riders.size
      and old @riders[id].errand is :waiting(_, minutes)
      and every other, rider in old @riders {
        if rider.errand is :waiting(site, longer) and longer > minutes {
          City.serve(id: other, site: site) called
        }
      }
  }

  queue = @queue()
  for done, turn in queue {
    invariant @riders.size == old @riders.size
    invariant every later in queue[done..] {
      @riders[later.rider].errand == old @riders[later.rider].errand
    }

    invariant every earlier in queue[..done] {
      City.serve(id: earlier.rider, site: earlier.site) called
    }

    @serve(turn.rider, turn.site)
  }
}

data Turn { rider: ScooterId, site: Site, minutes_waited: Size }

// A turn for each rider who's at a cabinet, with the longest wait first.
fn City.queue(self) -> List<Turn> {
  claim every later in 0..result.size {
    every earlier in 0..later {
      result[earlier].minutes_waited >= result[later].minutes_waited
    }
  }

  claim result.all_distinct(turn => turn.rider)
  claim every turn in result {
    turn.rider < @riders.size
      and @riders[turn.rider].errand == :waiting(turn.site, turn.minutes_waited)
  }

  claim every id, rider in @riders {
    if rider.errand is :waiting(site, minutes_waited) {
      result.has(Turn { rider: id, site, minutes_waited })
    }
  }

  var turns = List<Turn>()
  for id, rider in @riders {
    if rider.errand is :waiting(site, minutes_waited) {
      turns.push(Turn { rider: id, site, minutes_waited })
    }
  }

  turns.sorted_by(turn => -turn.minutes_waited)
}

// Whether the cabinet had no fuller pack or pair on these terms than what the scooter has now.
spec fn has_fullest(before: Fleet, after: Fleet, site: Site, id: ScooterId, terms: Terms) -> Bool {
  front = after.at(:scooter(id, :front)) else return false
  taken: Offer = if after.at(:scooter(id, :rear)) is some(rear) {
    :pair(front, rear)
  } else {
    :one(front)
  }

  before.allows(taken, site.cabinet(), id, terms) and every other: Offer {
    if before.allows(other, site.cabinet(), id, terms) {
      other == taken or handout.offer_goes_before(taken, other, before)
    }
  }
}

fn City.offer_for(self, id: Size, site: Site) -> Offer? {
  handout.choose(@fleet, site.cabinet(), id, @terms, @policy)
}

fn City.serve(edit self, id: Size, site: Site) {
  proved require id < @riders.size and @riders[id].waiting_site() == site

  // The rider is served just if the cabinet has something for them, or a last resort that they're
  // due and that does them good.
  spec is_stocked = (old self).is_stocked_for(id, site)
  spec is_last_resort = not is_stocked and (old self).is_due_last_resort(id) and any offer: Offer {
    (old @fleet).allows(offer, site.cabinet(), id, from_half(old @terms))
      and (old @fleet).is_improvement(offer, id)
  }

  claim (is_stocked or is_last_resort) == not keeps_packs(old @fleet, @fleet, id)
  claim (is_stocked or is_last_resort) == (@riders[id].errand is :riding(_))
  claim @riders.size == old @riders.size
    and every other, rider in old @riders { other == id or @riders[other].errand == rider.errand }
  claim @fleet.packs == old @fleet.packs and respects_locks(old @fleet, @fleet)
  claim if is_stocked { has_full_set(old @fleet, @fleet, id, old @terms) }
  claim if is_last_resort { has_full_set(old @fleet, @fleet, id, from_half(old @terms)) }

  claim is_stocked or keeps_packs(old @fleet, @fleet, id) or is_better_off(old @fleet, @fleet, id)

  // A last resort is the fullest there is.
  claim if is_last_resort {
    has_fullest(old @fleet, @fleet, site, id, from_half(old @terms))
  }

  claim every other: ScooterId { other == id or keeps_packs(old @fleet, @fleet, other) }

  if @offer_for(id, site) is some(offer) and @fleet.swap(offer, site.cabinet(), id, @terms) {
    @see_off(id, site, :usual)
  } else if @riders[id].errand is :waiting(_, minutes) and minutes >= patience_minutes {
    if @swap_as_last_resort(id, site) {
      @see_off(id, site, :last_resort)
    } else {
      @turn_away(id, site)
    }
  }
}

// Returns false if the rider keeps the old packs.
fn City.swap_as_last_resort(edit self, id: Size, site: Site) -> Bool {
  spec half = from_half(old @terms)
  claim result
    == (old @terms.has_last_resort and any offer: Offer {
      (old @fleet).allows(offer, site.cabinet(), id, half)
        and (old @fleet).is_improvement(offer, id)
    })

  claim if result {
    has_fullest(old @fleet, @fleet, site, id, half) and is_better_off(old @fleet, @fleet, id)
  } else {
    identical(self, old self)
  }

  if not @terms.has_last_resort { return false }
  terms = @terms.for_last_resort()
  offer = handout.fullest(@fleet, site.cabinet(), id, terms) else return false
  @fleet.is_improvement(offer, id) and @fleet.swap(offer, site.cabinet(), id, terms)
}

fn City.see_off(edit self, id: Size, site: Site, kind: SwapKind) {
  claim identical(@fleet, old @fleet)

  taken = @fleet.packs_on(id)
  handed = taken.map(pack => Handed { id: pack, percent: @fleet.packs[pack].percent() })
  @today.count_swap(@now, taken.map(pack => @fleet.packs[pack]))
  @record(site, :swapped(id, handed, kind))
  @riders[id].ride_off()
}
