// Choosing which of a cabinet's packs to charge in the coming minute, and how hard.
import ./custody { CabinetId, PackId, SlotNumber, slots_a_cabinet }
import ./fleet { Fleet }
import ./handout
import ./pack { Pack, Watts, capacity, fastest_watts, one_percent, too_warm_from }
import ./policy { Policy }
import ./terms { Terms }

// This rate makes a sixth of the heat that the fastest does.
const gentle_watts = 500

// The planner keeps this many more packs ready than it expects to need, in case a twin turns up.
pub const spare_packs = 2

// A slot's duty is what its pack is doing, and why.
pub table Duty | label: Str    | reason: Str {
  fast         | "Fast charge" | "The cabinet wants more packs ready: enough for the next hour, and two to spare."
  matching     | "Matching"    | "It's being brought level with a fuller pack, to make a pair."
  gentle       | "Slow charge" | "Enough others are ready or on fast charge for the next hour, so it takes its time."
  topping_up   | "Topping up"  | "It's ready, and takes what power is left over."
  ready        | "Ready"       | "It can be handed out."
  queued       | "Queued"      | "It's waiting for power."
  resting      | "Resting"     | "It's worn, and the other packs can cover the next three hours."
  cooling      | "Cooling"     | "It has to cool below 40 °C before it can charge."
  overheated   | "Overheated"  | "It can't be charged or handed out while it's at 52 °C or more."
  recalled     | "Recalled"    | "It can't be charged or handed out until the recall is lifted."
  empty        | "Empty"       | "A service van will bring a pack when it has one."
}

pub data Order { duty: Duty, watts: Watts = 0 }

// How many packs riders are expected to take in the next hour, and in the next three.
pub data Outlook { next_hour: Size, next_three_hours: Size }

// What the planner knows about a cabinet, apart from its packs.
pub data Brief {
  cabinet: CabinetId,
  limit: Size,
  terms: Terms,
  outlook: Outlook,
  // A booked cut is near, so every pack is wanted, whatever the outlook.
  is_preparing: Bool = false,
}

data Stocked { number: SlotNumber, pack: Pack }

// The order that the planner would like for a slot, which `grant` may cut short.
data PowerRequest { number: SlotNumber, order: Order }

// Whether these are enough of the cabinet's packs for the next three hours, and its limit gives
// enough energy in that time to bring them all to the minimum charge.
spec fn is_cover(ids: [PackId], fleet: Fleet, brief: Brief) -> Bool {
  ids.size >= brief.outlook.next_three_hours
    and every id in ids {
      ids.count(other => other == id) == 1
        and id < fleet.packs.size
        and fleet.is_in_cabinet(id, brief.cabinet)
        and not fleet.packs[id].is_locked()
    }
    and ids.sum(id => max(brief.terms.minimum * one_percent - fleet.packs[id].charge, 0))
      <= brief.limit * 3 * 60
}

// Whether the cabinet has a pack to hand out now, and can cover the next three hours with packs
// that aren't in these slots.
spec fn can_do_without(slots: [SlotNumber], fleet: Fleet, brief: Brief) -> Bool {
  (any id in 0..fleet.packs.size { fleet.can_hand_out(id, brief.cabinet, brief.terms) })
    and any ids: List<PackId> {
      is_cover(ids, fleet, brief) and every id in ids {
        fleet.place(id) is :slot(_, number) and not slots.has(number)
      }
    }
}

// Whether what a slot shows is true of its pack. An ordinary cabinet's slots are never shown, and
// it calls all of its charging gentle.
pub spec fn Order.is_true_of(self, held: Pack?, terms: Terms, policy: Policy) -> Bool {
  pack = held else return @duty == :empty and @watts == 0
  is_safe = not pack.is_recalled and pack.temperature < 52_000
  is_ready = is_safe and pack.percent() >= terms.minimum
  is_low = is_safe and not is_ready
  is_cool = pack.temperature < 40_000
  is_charging = is_safe and is_cool and 0 < @watts <= capacity - pack.charge
  match @duty {
    :fast => is_charging and is_low
    :matching => is_charging and is_ready
    :gentle => is_charging and (policy == :ordinary or (is_low and @watts <= 500))
    :topping_up => is_charging and is_ready and @watts <= 500
    :ready => @watts == 0 and is_ready
    :queued => @watts == 0 and is_low and is_cool
    :resting => @watts == 0 and is_low and is_cool and pack.wear >= 600 * capacity
    :cooling => @watts == 0 and is_low and not is_cool
    :overheated => @watts == 0 and not pack.is_recalled and pack.temperature >= 52_000
    :recalled => @watts == 0 and pack.is_recalled
    :empty => false
  }
}

// Whether no two of the cabinet's ready packs make a pair, and one is fuller than this slot's.
spec fn needs_matching(number: SlotNumber, fleet: Fleet, brief: Brief) -> Bool {
  pack = fleet.pack_in(brief.cabinet, number) else return false
  (any id, other in fleet.packs {
    fleet.can_hand_out(id, brief.cabinet, brief.terms) and other.charge > pack.charge
  })
    and every first, one in fleet.packs {
      every second, other in fleet.packs {
        if first != second
            and fleet.can_hand_out(first, brief.cabinet, brief.terms)
            and fleet.can_hand_out(second, brief.cabinet, brief.terms) {
          not brief.terms.are_matched(one, other)
        }
      }
    }
}

// Whether both slots hold a pack, and the first one's has more charge.
spec fn has_more_charge(one: SlotNumber, other: SlotNumber, fleet: Fleet, brief: Brief) -> Bool {
  fleet.pack_in(brief.cabinet, one) is some(fuller)
    and fleet.pack_in(brief.cabinet, other) is some(pack)
    and fuller.charge > pack.charge
}

spec fn is_chargeable(stocked: Stocked, fleet: Fleet, brief: Brief) -> Bool {
  fleet.pack_in(brief.cabinet, stocked.number) == stocked.pack
    and stocked.pack.may_charge()
    and stocked.pack.charge < capacity
}

spec fn is_truthful(asked: PowerRequest, fleet: Fleet, brief: Brief, policy: Policy) -> Bool {
  asked.order.is_true_of(fleet.pack_in(brief.cabinet, asked.number), brief.terms, policy)
    and (asked.order.watts > 0 or asked.order.duty == :resting)
    and (asked.order.duty != :matching or needs_matching(asked.number, fleet, brief))
}

// An order for each slot.
pub fn plan(fleet: Fleet, brief: Brief, policy: Policy) -> List<Order> {
  claim result.size == slots_a_cabinet
  claim result.sum(order => order.watts) <= brief.limit
  claim every number, order in result {
    order.is_true_of(fleet.pack_in(brief.cabinet, number), brief.terms, policy)
  }

  // No pack waits while there's power to spare.
  claim if policy == :planned and result.any(order => order.duty == :queued) {
    result.sum(order => order.watts) == brief.limit
  }

  claim every number, order in result {
    if order.duty == :matching { needs_matching(number, fleet, brief) }
  }

  // A pack that's being matched gains on every fuller one, by all the power that it takes.
  claim every number, order in result {
    every at, other in result {
      if order.duty == :matching and has_more_charge(at, number, fleet, brief) { other.watts == 0 }
    }
  }

  claim if policy == :planned and brief.is_preparing {
    every order in result { order.duty is not :resting | :gentle }
  }

  // No pack rests unless the cabinet can do without all those that do.
  claim if result.any(order => order.duty == :resting) {
    any resting: List<SlotNumber> {
      can_do_without(resting, fleet, brief)
        and every number, order in result { order.duty != :resting or resting.has(number) }
    }
  }

  var orders = List<Order>(), chargeable = List<Stocked>()
  for number in 0..slots_a_cabinet {
    invariant orders.size == number
    invariant every at, order in orders {
      order.is_true_of(fleet.pack_in(brief.cabinet, at), brief.terms, policy)
    }

    invariant every stocked in chargeable {
      is_chargeable(stocked, fleet, brief) and stocked.number < number
    }

    invariant every at, order in orders {
      order.watts == 0
        and if order.duty == :queued {
          any stocked in chargeable { stocked.number == at }
        }
    }

    pack = fleet.pack_in(brief.cabinet, number)
    orders.push(Order { duty: idle_duty(pack, brief.terms) })
    if pack is some(held) and held.may_charge() and held.charge < capacity {
      chargeable.push(Stocked { number, pack: held })
    }
  }

  chargeable.sort_by(stocked => policy.rank(stocked.pack))
  requests = match policy {
    :planned => concentrate(chargeable, fleet, brief)
    :ordinary => share_evenly(chargeable, brief.limit)
  }

  prove if policy == :planned {
    every at, order in orders {
      if order.duty == :queued {
        any asked in requests { asked.number == at }
      }
    }
  }

  prove if policy == :planned {
    every asked in requests {
      asked.order.duty != :queued and (asked.order.watts > 0 or asked.order.duty == :resting)
    }
  }

  grant(edit orders, requests, brief.limit)
  orders
}

fn idle_duty(held: Pack?, terms: Terms) -> Duty {
  pack = held else return :empty
  if pack.is_recalled { return :recalled }
  if pack.is_overheated() { return :overheated }
  if terms.is_ready(pack) { return :ready }
  if pack.may_charge() { :queued } else { :cooling }
}

// Grants requests in turn until the power runs out. A slot that gets none keeps its idle duty.
fn grant(edit orders: List<Order>, requests: [PowerRequest], limit: Size) {
  require orders.size == slots_a_cabinet
  claim orders.size == slots_a_cabinet
  claim orders.sum(order => order.watts) <= old orders.sum(order => order.watts) + limit
  claim every number, order in orders {
    order == old orders[number] or any asked in requests {
      asked.number == number
        and asked.order.duty == order.duty
        and order.watts <= asked.order.watts
        and (order.watts > 0 or order.duty == :resting)
    }
  }

  // Either all the power is given out, or every request is met.
  claim if requests.all_distinct(asked => asked.number)
      and every order in old orders { order.watts == 0 } {
    orders.sum(order => order.watts) == limit or every asked in requests {
      (asked.order.watts == 0 and asked.order.duty != :resting)
        or orders[asked.number] == asked.order
    }
  }

  spec is_fresh = requests.all_distinct(asked => asked.number)
    and every order in orders { order.watts == 0 }
  var left = limit
  for done, request in requests {
    invariant if is_fresh { orders.sum(order => order.watts) + left == limit }
    invariant if is_fresh {
      every asked in requests[done..] { orders[asked.number].watts == 0 }
    }

    invariant if is_fresh and left > 0 {
      every asked in requests[..done] {
        (asked.order.watts == 0 and asked.order.duty != :resting)
          or orders[asked.number] == asked.order
      }
    }

    watts = min(request.order.watts, left)
    if watts == 0 and request.order.duty != :resting { continue }
    orders[request.number] = Order { duty: request.order.duty, watts }
    left -= watts
  }
}

fn share_evenly(chargeable: [Stocked], limit: Size) -> List<PowerRequest> {
  chargeable.map(stocked => request(stocked, :gentle, min(limit / chargeable.size, fastest_watts)))
}

// The planner's requests, with the most urgent first. A few packs at full power are ready long
// before many packs on a share of it.
fn concentrate(chargeable: [Stocked], fleet: Fleet, brief: Brief) -> List<PowerRequest> {
  proved require every stocked in chargeable { is_chargeable(stocked, fleet, brief) }
  proved require chargeable.all_distinct(stocked => stocked.number)
  claim every asked in result { is_truthful(asked, fleet, brief, :planned) }
  claim result.all_distinct(asked => asked.number)
  claim every stocked in chargeable {
    brief.terms.is_ready(stocked.pack) or any asked in result { asked.number == stocked.number }
  }

  claim every asked in result {
    every other in result {
      asked.order.duty != :matching or not has_more_charge(other.number, asked.number, fleet, brief)
    }
  }

  claim if brief.is_preparing {
    every asked in result { asked.order.duty is not :resting | :gentle }
  }

  claim if result.any(asked => asked.order.duty == :resting) {
    any slots: List<SlotNumber> {
      can_do_without(slots, fleet, brief)
        and every asked in result { asked.order.duty != :resting or slots.has(asked.number) }
    }
  }

  var requests = List<PowerRequest>(), resting = List<SlotNumber>()
  ready = handout.ready_packs(fleet, brief.cabinet, brief.terms).size
  line = chargeable.filter(stocked => not brief.terms.is_ready(stocked.pack))

  // If the cabinet can spare only some of its worn packs, it rests those at the back of the line.
  for ahead, stocked in reverse line {
    invariant every asked in requests { is_truthful(asked, fleet, brief, :planned) }
    invariant requests.size == line.size - ahead
    invariant every i, asked in requests { asked.number == line[ahead + i].number }
    invariant resting.is_empty() or can_do_without(resting, fleet, brief)
    invariant every asked in requests { asked.order.duty != :resting or resting.has(asked.number) }

    covered = ready + ahead
    if brief.is_preparing or covered < brief.outlook.next_hour + spare_packs {
      requests.insert(0, request(stocked, :fast, cool_watts(stocked.pack)))
    } else if stocked.pack.is_worn()
        and covered >= brief.outlook.next_three_hours + spare_packs
        and can_spare(stocked.number, resting, fleet, brief) {
      resting.push(stocked.number)
      requests.insert(0, request(stocked, :resting, 0))
    } else {
      requests.insert(0, request(stocked, :gentle, gentle_watts))
    }
  }

  // Fuller packs aren't topped up while one is to be matched, or it might never catch them.
  runner_up = pack_to_match(fleet, brief)
  tops_up_to = if runner_up is some(number) and fleet.pack_in(brief.cabinet, number) is some(pack) {
    pack.charge
  } else {
    capacity
  }

  prove line.all_distinct(stocked => stocked.number)
  for done, stocked in chargeable {
    // No slot gets two requests, so `grant` never takes back power that it has counted as given.
    invariant requests.all_distinct(asked => asked.number)
    invariant every later in chargeable[done..] {
      if brief.terms.is_ready(later.pack) {
        every asked in requests { asked.number != later.number }
      }
    }

    invariant every asked in requests {
      (asked.order.duty != :matching or runner_up == asked.number)
        and if runner_up is some(number) { not has_more_charge(asked.number, number, fleet, brief) }
    }

    if runner_up == stocked.number {
      requests.insert(0, request(stocked, :matching, cool_watts(stocked.pack)))
    } else if brief.terms.is_ready(stocked.pack) and stocked.pack.charge < tops_up_to {
      requests.push(request(stocked, :topping_up, gentle_watts))
    }
  }

  requests
}

// Whether this slot's pack can join those that rest. The cabinet has to have a pack ready, and the
// energy to get as many ready in three hours as riders will need. This ignores heat.
fn can_spare(slot: SlotNumber, resting: [SlotNumber], fleet: Fleet, brief: Brief) -> Bool {
  claim if result { can_do_without(resting + [slot], fleet, brief) }

  if handout.ready_packs(fleet, brief.cabinet, brief.terms).is_empty() { return false }
  var usable = List<PackId>()
  for number in 0..slots_a_cabinet {
    invariant every id in usable {
      usable.count(other => other == id) == 1
        and id < fleet.packs.size
        and not fleet.packs[id].is_locked()
        and fleet.place(id) is :slot(cabinet, at)
        and cabinet == brief.cabinet
        and at < number
        and at != slot
        and not resting.has(at)
    }

    id = fleet.at(:slot(brief.cabinet, number)) else continue
    if number != slot and not resting.has(number) and not fleet.packs[id].is_locked() {
      usable.push(id)
    }
  }

  need = brief.outlook.next_three_hours
  if usable.size < need { return false }
  usable.sort_by(id => brief.terms.shortfall(fleet.packs[id]))
  usable.truncate(need)
  if usable.sum(id => brief.terms.shortfall(fleet.packs[id])) > brief.limit * 3 * 60 {
    return false
  }

  prove is_cover(usable, fleet, brief)
  true
}

fn request(stocked: Stocked, duty: Duty, watts: Watts) -> PowerRequest {
  room = capacity - stocked.pack.charge
  PowerRequest { number: stocked.number, order: Order { duty, watts: min(watts, room) } }
}

// The highest rate that leaves the pack cool enough to go on charging. Near the limit the fans are
// counted on to take away the heat of a gentle charge.
fn cool_watts(pack: Pack) -> Watts {
  claim result > 0

  var watts: Watts = fastest_watts
  while watts > gentle_watts and pack.temperature + pack.heat_from(watts) >= too_warm_from {
    watts -= 100
  }

  watts
}

// If the ready packs hold no pair, this is the slot of the one that's nearest to a fuller one.
fn pack_to_match(fleet: Fleet, brief: Brief) -> SlotNumber? {
  claim if result is some(number) {
    fleet.pack_in(brief.cabinet, number) is some(pack)
      and brief.terms.is_ready(pack)
      and needs_matching(number, fleet, brief)
  }

  var ready = handout.ready_packs(fleet, brief.cabinet, brief.terms)
  if handout.matched_pair(ready, fleet, brief.terms) is not none { return none }
  ready.sort_by(id => fleet.packs[id].charge)
  gaps = List.filled_by(
    max(ready.size - 1, 0),
    i => (fleet.packs[ready[i + 1]].charge - fleet.packs[ready[i]].charge, ready[i]),
  )

  prove every i in 1..ready.size {
    fleet.packs[ready[i - 1]].charge < fleet.packs[ready[i]].charge
  }

  (_, id) = try gaps.min()
  prove any i in 1..ready.size { ready[i - 1] == id }
  :slot(_, number) = fleet.place(id) else never
  number
}
