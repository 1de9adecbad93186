import ./samples { cabinet_of, sample, single_scooter, twin_scooter }

test "the planner spares a worn pack, where an ordinary cabinet hands out its fullest" {
  fleet = cabinet_of([sample(100, cycles: 700), sample(90, cycles: 100), sample(85, cycles: 100)])
  expect choose(fleet, 0, single_scooter, Terms {}, :planned) == Offer.one(1)
  expect choose(fleet, 0, single_scooter, Terms {}, :ordinary) == Offer.one(0)
}

test "a worn pack goes out when there's no other" {
  fleet = cabinet_of([sample(40), sample(100, cycles: 900)])
  expect choose(fleet, 0, single_scooter, Terms {}, :planned) == Offer.one(1)
}

test "a pair is found even when the best pack has no match" {
  fleet = cabinet_of([sample(100), sample(81), sample(92), sample(84)])
  expect choose(fleet, 0, twin_scooter, Terms {}, :planned) == Offer.pair(3, 1)
  expect choose(fleet, 0, twin_scooter, Terms { pair_gap: 2 }, :planned) is none
}

test "a recalled pack doesn't make up a pair" {
  fleet = cabinet_of([sample(100), sample(100, is_recalled: true)])
  expect choose(fleet, 0, twin_scooter, Terms {}, :planned) is none
}
