import test_tabs { css, role }
import ../helpers { attribute_of, expected_city, number_in, numbers_of, open_paused, text_of }

with test_tabs

test "the table finds a cabinet's packs, with the figures that its slots show" {
  tab = open_paused()
  serials = tab.texts(css(".slot .serial"))
  percents = tab.texts(css(".slot .percent"))
  duties = tab.texts(css(".slot .duty"))
  tab.click("All packs")
  tab.type(css(".packs input[type=search]"), "Hubin")
  cells = tab.texts(css(".packs tbody td")).chunks(7).map(row => (row[0], row[2], row[3], row[4]))
  expected =
    List.filled_by(12, i => (serials[i], "Hubin Road, slot {i + 1}", duties[i], percents[i]))
  expect cells == expected.sorted()
}

test "picking a pack in the table follows it, and opens its cabinet" {
  tab = open_paused()
  tab.click("All packs")
  tab.type(css(".packs input[type=search]"), "Binjiang")
  serial = tab.texts(css(".packs .link"))[0]
  tab.click(role(:button, serial))
  expect text_of(tab, ".pack-card h2") == serial and text_of(tab, ".cabinet h2") == "Binjiang"
  pack = expected_city(0).fleet.packs[number_in(serial) - 1]
  expect text_of(tab, ".vitals")
    == "{pack.charge / 900}% · {pack.temperature / 1000} °C · {pack.wear / 90_000} cycles · batch {pack.batch.letter}"
  tab.click("Map")
  expect text_of(tab, ".beacon") == serial
}

test "the wear chart counts every pack once, and the worn ones that are on the road" {
  tab = open_paused()
  tab.click("Wear")
  var captions = List<Text>(), totals = List<Int>()
  for city in [expected_city(0), expected_city(0, policy: :ordinary)] {
    var bands = List.filled(8, 0), riding = 0
    for id, pack in city.fleet.packs {
      bands[min(pack.wear / 9_000_000, 7)] += 1
      if pack.wear >= 54_000_000 and city.fleet.place(id) is :scooter(_, _) { riding += 1 }
    }

    totals.extend(bands)
    captions.push("{riding} of {bands[6..].sum()} worn packs are on scooters")
  }

  expect numbers_of(tab, ".band .total") == totals and totals.sum() == 2 * 288
  expect tab.texts(css(".worn-count")) == captions

  worn_bars = ["nth-last-child(2)", "last-child"].map(
    band => attribute_of(tab, "figure:first-of-type .band:{band} .on-scooters", "height")
  )
  expect worn_bars.sum(height => number_in(height)) == number_in(captions[0])
}
