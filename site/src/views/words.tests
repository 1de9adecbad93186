import ../city/cabinet { Handed }

test "a cabinet's history reads as sentences" {
  pair = [Handed { id: 0, percent: 91 }, Handed { id: 41, percent: 88 }]
  expect story(:swapped(0, pair, :usual)) == "Wang Wei took P-001 at 91% and P-042 at 88%"
  expect story(:swapped(0, pair, :last_resort))
    == "Wang Wei took P-001 at 91% and P-042 at 88% as a last resort"
  expect story(:turned_away(1, true)) == "Li Fang found no matched pair, and kept the old one"
  expect story(:serviced(1, Work { collected: 2, stocked: 1 }))
    == "Van 2 collected 2 recalled packs and left 1 spare"
}

test "a cut that ends at midnight ends on the day that the clock then shows" {
  expect [1440, 1441].map(now => time_ahead(2880, now)) == ["00:00 on day 3", "00:00"]
}
