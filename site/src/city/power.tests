test "riders on their way raise the forecast, and only those who have arrived are waiting" {
  var city = City(:planned, 1)

  // The hour after midnight has 6 parts in 786 of the day's 70 packs, which rounds up to 1.
  expect city.outlook(:hubin) == Outlook { next_hour: 1, next_three_hours: 1 }

  // Rider 0 takes a pair and rider 1 takes one pack.
  for id in 0..2 { city.riders[id].set_off(:hubin) }
  expect city.outlook(:hubin).next_hour == 3 and city.waiting_at(:hubin) == 0
  for _ in 0..60 { _ = city.riders[0].spend_minute(city.fleet, 0) }
  expect city.outlook(:hubin).next_hour == 3 and city.waiting_at(:hubin) == 1
  expect city.outlook(:wulin).next_hour == 0 and city.waiting_at(:wulin) == 0
}

test "before the rush, each cabinet's forecast is its own share of the next hour and the next three" {
  var city = City(:planned, 1)
  city.now = 16 * 60

  // The three hours have 62, 89 and 92 parts in 786, of Hubin Road's 70 packs and Binjiang's 42.
  expect city.outlook(:hubin) == Outlook { next_hour: 6, next_three_hours: 22 }
  expect city.outlook(:binjiang) == Outlook { next_hour: 3, next_three_hours: 13 }
}
