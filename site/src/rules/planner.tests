import random
import ./samples { cabinet_of, packs_in_reach, sample }

const rush = Outlook { next_hour: 8, next_three_hours: 20 }
const quiet = Outlook { next_hour: 0, next_three_hours: 0 }

// The duty and the watts of each of these packs.
fn orders_for(
  packs: [Pack],
  limit: Size,
  outlook: Outlook,
  policy: Policy = :planned,
  is_preparing: Bool = false,
) -> List<(Duty, Int)> {
  brief = Brief { cabinet: 0, limit, terms: Terms {}, outlook, is_preparing }
  orders = plan(cabinet_of(packs), brief, policy)
  orders[..packs.size].map(order => (order.duty, Int(order.watts)))
}

test "in a rush the power goes to the packs that are nearest to ready" {
  packs = [sample(20), sample(70), sample(40), sample(60)]
  expect orders_for(packs, 2000, rush) == [(:queued, 0), (:fast, 1200), (:queued, 0), (:fast, 800)]
  expect orders_for(packs, 2000, rush, policy: :ordinary).all(((_, watts)) => watts == 500)
}

test "when it's quiet, packs charge gently and a worn one rests" {
  packs = [sample(100), sample(98), sample(30), sample(70, cycles: 700)]
  expect orders_for(packs, 4000, quiet)
    == [(:ready, 0), (:topping_up, 500), (:gentle, 500), (:resting, 0)]
}

test "before a booked cut, every low pack charges fast as far as the power goes, however quiet it is" {
  packs = [sample(100), sample(98), sample(30), sample(70, cycles: 700), sample(50, degrees: 40)]
  expect orders_for(packs, 4000, quiet, is_preparing: true)
    == [(:ready, 0), (:topping_up, 500), (:fast, 1200), (:fast, 1200), (:cooling, 0)]
  expect orders_for(packs, 900, quiet, is_preparing: true)
    == [(:ready, 0), (:ready, 0), (:queued, 0), (:fast, 900), (:cooling, 0)]
}

test "matching still comes first before a booked cut" {
  expect orders_for([sample(100), sample(90), sample(50)], 1500, quiet, is_preparing: true)
    == [(:ready, 0), (:matching, 1200), (:fast, 300)]
}

test "a worn pack is woken for a rush that's still hours away" {
  packs = [sample(100), sample(100), sample(70, cycles: 700)]
  expect orders_for(packs, 4000, Outlook { next_hour: 0, next_three_hours: 9 })[2] == (:gentle, 500)
}

test "a worn pack rests only if the cabinet has the power to cover three hours without it" {
  // Each low pack lacks 0.9 kWh, so every 300 W brings one to the minimum in three hours.
  packs = [sample(20, cycles: 700), sample(100)] + List.filled(8, sample(20))
  outlook = Outlook { next_hour: 1, next_three_hours: 4 }
  expect orders_for(packs, 900, outlook)[0] == (:resting, 0)
  for limit in [899, 600, 0] { expect orders_for(packs, limit, outlook)[0] == (:queued, 0) }
}

test "a worn pack still rests in a cut cabinet that has enough ready" {
  packs = [sample(20, cycles: 700)] + List.filled(7, sample(100))
  expect orders_for(packs, 0, Outlook { next_hour: 1, next_three_hours: 1 })[0] == (:resting, 0)
}

test "a worn pack doesn't rest while none is ready, even if nobody is expected" {
  packs = [sample(70), sample(70), sample(20, cycles: 700)]
  expect orders_for(packs, 4200, quiet) == [(:fast, 1200), (:fast, 1200), (:gentle, 500)]
}

test "a pack can rest on the strength of ready ones that are more worn, so none is called fresher" {
  packs = [sample(20, cycles: 600)] + List.filled(3, sample(100, cycles: 900))
  expect orders_for(packs, 4200, Outlook { next_hour: 1, next_three_hours: 1 })[0] == (:resting, 0)
  expect Duty.resting.reason == "It's worn, and the other packs can cover the next three hours."
}

test "a worn pack that its cabinet can't spare isn't said to be unneeded" {
  packs = [sample(70), sample(70), sample(20, cycles: 700)]
  (duty, _) = orders_for(packs, 4200, Outlook { next_hour: 0, next_three_hours: 3 })[2]
  expect duty == :gentle and not duty.reason.contains("isn't needed")
}

test "two worn packs can't each rest on the strength of the other" {
  packs =
    [sample(75, cycles: 700), sample(75, cycles: 800), sample(100)] + List.filled(5, sample(50))
  outlook = Outlook { next_hour: 0, next_three_hours: 2 }

  // 100 W can ready a worn pack in three hours, and it takes 150 W to ready a half-empty one.
  expect orders_for(packs, 100, outlook)[..2] == [(:queued, 0), (:resting, 0)]
  expect orders_for(packs, 150, outlook)[..2] == [(:resting, 0), (:resting, 0)]
}

test "warm, overheated and recalled packs get nothing, even in a rush" {
  packs = [sample(70, degrees: 40), sample(90, degrees: 52), sample(90, is_recalled: true)]
  expect orders_for(packs, 4000, rush) == [(:cooling, 0), (:overheated, 0), (:recalled, 0)]
}

test "a pack at the heat limit isn't hurried" {
  expect orders_for([Pack { ..sample(50), temperature: 39_950 }], 4000, rush) == [(:fast, 500)]
}

test "when no two ready packs match, the closest are brought level first" {
  packs = [sample(80), sample(100), sample(93), sample(50)]
  expect orders_for(packs, 1200, rush)
    == [(:ready, 0), (:ready, 0), (:matching, 1200), (:queued, 0)]
}

test "a pack that heat holds to a gentle charge still catches up with the one that it's to match" {
  var fleet = cabinet_of([Pack { ..sample(80), temperature: 39_950 }, sample(87)])
  brief = Brief { cabinet: 0, limit: 4200, terms: Terms {}, outlook: rush }

  // 500 W makes up the 2% beyond the gap in four minutes. The air is a heatwave's.
  for _ in 0..4 {
    orders = plan(fleet, brief, :planned)
    expect orders[0].duty == :matching
    _ = fleet.charge(0, orders.map(order => order.watts), 4200)
    fleet.settle_heat(38_000)
  }

  expect brief.terms.are_matched(fleet.packs[0], fleet.packs[1])
}

test "the fleet carries out every plan to the watt" (
  packs: List<Pack>,
  limit: u16,
  terms: Terms,
  policy: Policy,
  soon: u8,
) {
  var fleet = cabinet_of(packs[..min(packs.size, slots_a_cabinet)])
  outlook = Outlook { next_hour: soon, next_three_hours: Int(soon) * 3 }
  watts = plan(fleet, Brief { cabinet: 0, limit, terms, outlook }, policy).map(order => order.watts)
  expect fleet.charge(0, watts, limit) == watts.sum()
}

// Random packs are seldom in a cabinet that could rest one, so these are drawn to be near the line.
fn drawn_pack(edit luck: random.Rng) -> Pack {
  sample(
    luck.between(0, 100),
    degrees: [30, 30, 30, 30, 30, 30, 45, 60][luck.below(8)],
    cycles: luck.between(0, 999),
    is_recalled: luck.below(12) == 0,
  )
}

test "a worn pack that isn't needed yet rests just when its cabinet can do without it" (seed: Int) {
  var luck = random.new(seed)
  for _ in 0..20 {
    packs = List.filled_by(luck.between(6, 12), _ => drawn_pack(edit luck))
    (limit, need, minimum) = (luck.below(5) * 300, luck.below(7), luck.between(10, 20) * 5)
    outlook = Outlook { next_hour: need / 3, next_three_hours: need }
    brief = Brief { cabinet: 0, limit, terms: Terms { minimum }, outlook }
    duties = plan(cabinet_of(packs), brief, :planned).map(order => order.duty)

    ready = packs.count(pack => not pack.is_locked() and pack.percent() >= minimum)
    numbers = List.filled_by(packs.size, number => number)
    line = numbers
      .filter(number => packs[number].may_charge() and packs[number].percent() < minimum)
      .sorted_by(number => Policy.planned.rank(packs[number]))
    for number in numbers {
      others = numbers.filter(other => other != number and duties[other] != :resting)
      can_do_without =
        ready > 0 and packs_in_reach(others.map(other => packs[other]), limit, minimum) >= need
      is_far_back = line.find(number) is some(ahead) and ready + ahead >= need + 2
      expect (duties[number] == :resting)
        == (packs[number].cycles() >= 600 and is_far_back and can_do_without)
    }
  }
}

// Whether the reason that this slot gives is true. It goes by the words, so that whoever changes
// them has to say here what they mean.
fn is_reason_true(number: SlotNumber, orders: [Order], packs: [Pack], brief: Brief) -> Bool {
  reason = orders[number].duty.reason
  pack = packs.get(number) else return reason == "A service van will bring a pack when it has one."
  numbers = List.filled_by(packs.size, at => at)
  others = numbers.filter(at => at != number)
  ready =
    numbers.filter(at => not packs[at].is_locked() and packs[at].percent() >= brief.terms.minimum)
  waiting = others.filter(at => orders[at].duty == :queued)
  awake = others.filter(at => orders[at].duty != :resting).map(at => packs[at])
  can_do_without =
    packs_in_reach(awake, brief.limit, brief.terms.minimum) >= brief.outlook.next_three_hours
  hurried = orders.count(order => order.duty == :fast)
  watts = orders[number].watts
  match reason {
    "The cabinet wants more packs ready: enough for the next hour, and two to spare." =>
      watts > 0 and ready.size + hurried <= brief.outlook.next_hour + 2
    "Enough others are ready or on fast charge for the next hour, so it takes its time." =>
      ready.size + hurried >= brief.outlook.next_hour and 0 < watts <= 500
    "It's being brought level with a fuller pack, to make a pair." =>
      ready.any(at => packs[at].charge > pack.charge and orders[at].watts < watts)
    "It's ready, and takes what power is left over." =>
      ready.has(number) and watts > 0 and waiting.is_empty()
    "It can be handed out." => ready.has(number)
    "It's waiting for power." => watts == 0 and orders.sum(order => order.watts) == brief.limit
    "It's worn, and the other packs can cover the next three hours." =>
      pack.cycles() >= 600 and can_do_without
    "It has to cool below 40 °C before it can charge." => pack.degrees() >= 40
    "It can't be charged or handed out while it's at 52 °C or more." => pack.degrees() >= 52
    "It can't be charged or handed out until the recall is lifted." => pack.is_recalled
    else => false
  }
}

test "every reason that a slot gives is true of its pack and its cabinet" {
  var luck = random.new(1), seen = Set<Duty>()
  for _ in 0..2000 {
    packs = List.filled_by(luck.between(6, 12), _ => drawn_pack(edit luck))
    terms = Terms { minimum: luck.between(10, 20) * 5, pair_gap: luck.between(1, 15) }
    next_hour = luck.below(6)
    outlook = Outlook { next_hour, next_three_hours: next_hour * luck.between(1, 3) }
    brief = Brief { cabinet: 0, limit: luck.below(15) * 300, terms, outlook }
    orders = plan(cabinet_of(packs), brief, :planned)
    untrue = List
      .filled_by(12, number => number)
      .filter(number => not is_reason_true(number, orders, packs, brief))
    expect untrue.map(number => orders[number].duty.reason) == []
    for order in orders { seen.add(order.duty) }
  }

  expect seen.size == Duty.all.size
}
