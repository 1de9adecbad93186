import ../rules/samples { sample }

test "a pair is one swap and two packs, in the hour when it happened" {
  var tally = Tally()
  expect tally.worn_percent() == 0
  tally.count_swap(17 * 60 + 59, [sample(90, cycles: 600), sample(90, cycles: 599)])
  tally.count_swap(18 * 60, [sample(90, cycles: 900)])
  tally.count_turned_away(18 * 60)
  expect tally.hours[17] == Hour { served: 1, packs_out: 2, worn_out: 1 }
  expect (tally.served(), tally.turned_away(), tally.worn_percent()) == (2, 1, 67)
}
