import ./pack { Pack }
import ./samples { cabinet_of, sample, single_scooter, twin_scooter }

test "the planner spares a worn pack, where an ordinary cabinet hands out its fullest" {
  fleet = cabinet_of([sample(100, cycles: 700), sample(90, cycles: 100), sample(85, cycles: 100)])
  expect choose(fleet, 0, single_scooter, Terms {}, :planned) == Offer.one(1)
  expect choose(fleet, 0, single_scooter, Terms {}, :ordinary) == Offer.one(0)
}

test "a worn pack goes out when there's no other" {
  fleet = cabinet_of([sample(40), sample(100, cycles: 900)])
  expect choose(fleet, 0, single_scooter, Terms {}, :planned) == Offer.one(1)
}

test "a pair is found even when the best pack has no match" {
  fleet = cabinet_of([sample(100), sample(81), sample(92), sample(84)])
  expect choose(fleet, 0, twin_scooter, Terms {}, :planned) == Offer.pair(3, 1)
  expect choose(fleet, 0, twin_scooter, Terms { pair_gap: 2 }, :planned) is none
}

test "a recalled pack doesn't make up a pair" {
  fleet = cabinet_of([sample(100), sample(100, is_recalled: true)])
  expect choose(fleet, 0, twin_scooter, Terms {}, :planned) is none
}

fn last_resort_from(packs: [Pack], scooter: ScooterId, pair_gap: Int = 5) -> Offer? {
  fullest(cabinet_of(packs), 0, scooter, Terms { pair_gap }.for_last_resort())
}

fn nudged(percent: Int, watt_minutes: Int) -> Pack {
  Pack { ..sample(percent), charge: percent * 900 + watt_minutes }
}

test "a last resort is the fullest by exact charge, however worn, and a tie goes to the lower slot" {
  expect last_resort_from([sample(67), sample(68, cycles: 900)], single_scooter) == Offer.one(1)
  expect last_resort_from([sample(68), nudged(68, 1)], single_scooter) == Offer.one(1)
  expect last_resort_from([sample(66), sample(66), sample(68)], twin_scooter) == Offer.pair(2, 0)

  // The lower slot wins, and not the lower serial number.
  var fleet = cabinet_of([sample(68), sample(68)])
  fleet.restow(1, :slot(0, 0))
  expect fullest(fleet, 0, single_scooter, Terms {}.for_last_resort()) == Offer.one(1)
  expect fullest(fleet, 0, twin_scooter, Terms {}.for_last_resort()) == Offer.pair(1, 0)
}

test "each pack of a last resort has at least 50%" {
  expect last_resort_from([], single_scooter) is none
  expect last_resort_from([nudged(50, -1)], single_scooter) is none
  expect last_resort_from([sample(50)], single_scooter) == Offer.one(0)
  expect last_resort_from([sample(52), nudged(50, -1)], twin_scooter) is none
  expect last_resort_from([sample(52), sample(50)], twin_scooter) == Offer.pair(0, 1)
}

test "a last resort passes over a recalled or overheated pack" {
  locked: List<Pack> = [sample(70, is_recalled: true), sample(69, degrees: 52)]
  expect last_resort_from(locked, single_scooter) is none
  expect last_resort_from(locked + [sample(68)], single_scooter) == Offer.one(2)
  expect last_resort_from(locked + [sample(68)], twin_scooter) is none
}

test "a last resort for a twin scooter is the fullest pair that's within the gap" {
  packs = [sample(76), sample(100), sample(72), sample(93), sample(79)]
  expect last_resort_from(packs, twin_scooter, pair_gap: 7) == Offer.pair(1, 3)
  expect last_resort_from(packs, twin_scooter, pair_gap: 5) == Offer.pair(4, 0)
  expect last_resort_from(packs, twin_scooter, pair_gap: 2) is none
}
