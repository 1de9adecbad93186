import ./samples { cabinet_of, sample, single_scooter, twin_scooter }

test "a rider's old pack goes into the slot that the new one came from" {
  var fleet = cabinet_of([sample(50), sample(80)])
  expect fleet.swap(:one(1), 0, single_scooter, Terms {})
  expect fleet.packs_on(single_scooter) == [1] and fleet.at(:slot(0, 1)) == 2
}

test "a pack that's low, recalled, overheated or elsewhere isn't handed out" {
  var fleet =
    cabinet_of([sample(79), sample(99, is_recalled: true), sample(99, degrees: 52), sample(99)])
  for id in [0, 1, 2, 5, 99] { expect not fleet.swap(:one(id), 0, single_scooter, Terms {}) }
  expect not fleet.swap(:one(3), 1, single_scooter, Terms {})
  expect fleet.packs_on(single_scooter) == [4]
}

test "a twin scooter gets a matched pair, or keeps its old one" {
  var fleet = cabinet_of([sample(85), sample(90), sample(91)])
  for offer in [Offer.one(0), Offer.pair(0, 2), Offer.pair(1, 1)] {
    expect not fleet.swap(offer, 0, twin_scooter, Terms {})
    expect fleet.packs_on(twin_scooter) == [4, 5]
  }

  expect fleet.swap(:pair(0, 1), 0, twin_scooter, Terms {})
  expect fleet.packs_on(twin_scooter) == [0, 1]
}

test "a reckless plan can't overload the cabinet or charge an unfit pack" {
  var fleet = cabinet_of([
    sample(0, is_recalled: true),
    sample(0, degrees: 41),
    sample(0),
    sample(0),
    sample(0),
  ])
  expect fleet.charge(0, [1200; 12], 2000) == 2000
  expect fleet.packs[..5].map(pack => pack.charge) == [0, 0, 1200, 800, 0]
}

test "a recall reaches its batch wherever it is, and no other" {
  var fleet = cabinet_of([sample(90, batch: :b), sample(90)])
  fleet.set_recalled(:a, true)
  expect fleet.packs.map(pack => pack.is_recalled) == [false, true, true, true, true]
}
