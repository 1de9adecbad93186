import ./samples { cabinet_of, sample }

test "packs are counted where they are" {
  var fleet = cabinet_of([sample(50), sample(50, batch: :b)])
  fleet.add(sample(60, batch: :b), :van(0, 0))
  expect of_fleet(fleet) == Census { on_scooters: 3, in_slots: 2, in_vans: 1 }
  expect of_batch(fleet, :b) == Census { in_slots: 1, in_vans: 1 }
  expect in_vans_by_batch(fleet) == [0, 1, 0, 0, 0, 0]
}
