fn two_packs() -> Custody {
  var custody = Custody()
  custody.add(:slot(0, 3))
  custody.add(:scooter(7, :front))
  custody
}

test "two packs change places" {
  var custody = two_packs()
  custody.exchange(0, 1)
  expect custody.at(:slot(0, 3)) == 1 and custody.at(:scooter(7, :front)) == 0
}

test "a pack that moves leaves its place empty" {
  var custody = two_packs()
  custody.move(0, :van(1, 0))
  expect custody.at(:slot(0, 3)) is none and custody.at(:van(1, 0)) == 0
  expect custody.places == [Place.van(1, 0), Place.scooter(7, :front)]
}
