import random
import ./samples { cabinet_of, packs_in_reach, sample }

const rush = Outlook { next_hour: 8, next_three_hours: 20 }
const quiet = Outlook { next_hour: 0, next_three_hours: 0 }

// The duty and the watts of each of these packs.
fn orders_for(
  packs: [Pack],
  limit: Size,
  outlook: Outlook,
  policy: Policy = :planned,
) -> List<(Duty, Int)> {
  orders = plan(cabinet_of(packs), Brief { cabinet: 0, limit, terms: Terms {}, outlook }, policy)
  orders[..packs.size].map(order => (order.duty, Int(order.watts)))
}

test "in a rush the power goes to the packs that are nearest to ready" {
  packs = [sample(20), sample(70), sample(40), sample(60)]
  expect orders_for(packs, 2000, rush) == [(:queued, 0), (:fast, 1200), (:queued, 0), (:fast, 800)]
  expect orders_for(packs, 2000, rush, policy: :ordinary).all(((_, watts)) => watts == 500)
}

test "when it's quiet, packs charge gently and a worn one rests" {
  packs = [sample(100), sample(98), sample(30), sample(70, cycles: 700)]
  expect orders_for(packs, 4000, quiet)
    == [(:ready, 0), (:topping_up, 500), (:gentle, 500), (:resting, 0)]
}

test "a worn pack is woken for a rush that's still hours away" {
  packs = [sample(100), sample(100), sample(70, cycles: 700)]
  expect orders_for(packs, 4000, Outlook { next_hour: 0, next_three_hours: 9 })[2] == (:gentle, 500)
}

test "a worn pack rests only if the cabinet has the power to cover three hours without it" {
  // Each low pack lacks 0.9 kWh, so every 300 W brings one to the minimum in three hours.
  packs = [sample(20, cycles: 700), sample(100)] + List.filled(8, sample(20))
  outlook = Outlook { next_hour: 1, next_three_hours: 4 }
  expect orders_for(packs, 900, outlook)[0] == (:resting, 0)
  for limit in [899, 600, 0] { expect orders_for(packs, limit, outlook)[0] == (:queued, 0) }
}

test "a worn pack still rests in a cut cabinet that has enough ready" {
  packs = [sample(20, cycles: 700)] + List.filled(7, sample(100))
  expect orders_for(packs, 0, Outlook { next_hour: 1, next_three_hours: 1 })[0] == (:resting, 0)
}

test "a worn pack doesn't rest while none is ready, even if nobody is expected" {
  packs = [sample(70), sample(70), sample(20, cycles: 700)]
  expect orders_for(packs, 4200, quiet) == [(:fast, 1200), (:fast, 1200), (:gentle, 500)]
}

test "a pack can rest on the strength of ready ones that are more worn, so none is called fresher" {
  packs = [sample(20, cycles: 600)] + List.filled(3, sample(100, cycles: 900))
  expect orders_for(packs, 4200, Outlook { next_hour: 1, next_three_hours: 1 })[0] == (:resting, 0)
  expect Duty.resting.reason == "It's worn, and the other packs can cover the next three hours."
}

test "a worn pack that its cabinet can't spare isn't said to be unneeded" {
  packs = [sample(70), sample(70), sample(20, cycles: 700)]
  (duty, _) = orders_for(packs, 4200, Outlook { next_hour: 0, next_three_hours: 3 })[2]
  expect duty == :gentle and not duty.reason.contains("isn't needed")
}

test "two worn packs can't each rest on the strength of the other" {
  packs =
    [sample(75, cycles: 700), sample(75, cycles: 800), sample(100)] + List.filled(5, sample(50))
  outlook = Outlook { next_hour: 0, next_three_hours: 2 }

  // 100 W can ready a worn pack in three hours, and it takes 150 W to ready a half-empty one.
  expect orders_for(packs, 100, outlook)[..2] == [(:queued, 0), (:resting, 0)]
  expect orders_for(packs, 150, outlook)[..2] == [(:resting, 0), (:resting, 0)]
}

test "warm, overheated and recalled packs get nothing, even in a rush" {
  packs = [sample(70, degrees: 40), sample(90, degrees: 52), sample(90, is_recalled: true)]
  expect orders_for(packs, 4000, rush) == [(:cooling, 0), (:overheated, 0), (:recalled, 0)]
}

test "a pack at the heat limit isn't hurried" {
  expect orders_for([Pack { ..sample(50), temperature: 39_950 }], 4000, rush) == [(:fast, 500)]
}

test "when no two ready packs match, the closest are brought level first" {
  packs = [sample(80), sample(100), sample(93), sample(50)]
  expect orders_for(packs, 1200, rush)
    == [(:ready, 0), (:ready, 0), (:matching, 1200), (:queued, 0)]
}

test "a pack that heat holds to a gentle charge still catches up with the one that it's to match" {
  var fleet = cabinet_of([Pack { ..sample(80), temperature: 39_950 }, sample(87)])
  brief = Brief { cabinet: 0, limit: 4200, terms: Terms {}, outlook: rush }

  // 500 W makes up the 2% beyond the gap in four minutes. The air is a heatwave's.
  for _ in 0..4 {
    orders = plan(fleet, brief, :planned)
    expect orders[0].duty == :matching
    _ = fleet.charge(0, orders.map(order => order.watts), 4200)
    fleet.settle_heat(38_000)
  }

  expect brief.terms.are_matched(fleet.packs[0], fleet.packs[1])
}

test "the fleet carries out every plan to the watt" (
  packs: List<Pack>,
  limit: u16,
  terms: Terms,
  policy: Policy,
  soon: u8,
) {
  var fleet = cabinet_of(packs[..min(packs.size, slots_a_cabinet)])
  outlook = Outlook { next_hour: soon, next_three_hours: Int(soon) * 3 }
  watts = plan(fleet, Brief { cabinet: 0, limit, terms, outlook }, policy).map(order => order.watts)
  expect fleet.charge(0, watts, limit) == watts.sum()
}

// Random packs are seldom in a cabinet that could rest one, so these are drawn to be near the line.
fn drawn_pack(edit luck: random.Rng) -> Pack {
  sample(
    luck.between(0, 100),
    degrees: [30, 30, 30, 30, 30, 30, 45, 60][luck.below(8)],
    cycles: luck.between(0, 999),
    is_recalled: luck.below(12) == 0,
  )
}

test "a worn pack that isn't needed yet rests just when its cabinet can do without it" (seed: Int) {
  var luck = random.new(seed)
  for _ in 0..20 {
    packs = List.filled_by(luck.between(6, 12), _ => drawn_pack(edit luck))
    (limit, need, minimum) = (luck.below(5) * 300, luck.below(7), luck.between(10, 20) * 5)
    outlook = Outlook { next_hour: need / 3, next_three_hours: need }
    brief = Brief { cabinet: 0, limit, terms: Terms { minimum }, outlook }
    duties = plan(cabinet_of(packs), brief, :planned).map(order => order.duty)

    ready = packs.count(pack => not pack.is_locked() and pack.percent() >= minimum)
    numbers = List.filled_by(packs.size, number => number)
    line = numbers
      .filter(number => packs[number].may_charge() and packs[number].percent() < minimum)
      .sorted_by(number => Policy.planned.rank(packs[number]))
    for number in numbers {
      others = numbers.filter(other => other != number and duties[other] != :resting)
      can_do_without =
        ready > 0 and packs_in_reach(others.map(other => packs[other]), limit, minimum) >= need
      is_far_back = line.find(number) is some(ahead) and ready + ahead >= need + 2
      expect (duties[number] == :resting)
        == (packs[number].cycles() >= 600 and is_far_back and can_do_without)
    }
  }
}
