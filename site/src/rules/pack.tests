import ./samples { sample }

test "an hour at 750 W adds half a charge" {
  var pack = sample(20, degrees: 20)
  for _ in 0..60 { _ = pack.take_in(750) }
  expect pack.percent() == 70
}

test "a pack takes nothing while it's warm, overheated, recalled or full" {
  for unfit in [
    sample(20, degrees: 40),
    sample(20, degrees: 60),
    sample(20, is_recalled: true),
    sample(100),
  ] {
    var pack = copy unfit
    expect pack.take_in(1200) == 0 and pack == unfit
  }
}

test "charging hot wears a pack more than charging cool" {
  var cool = sample(20, degrees: 30), hot = sample(20, degrees: 39)
  _ = cool.take_in(1000)
  _ = hot.take_in(1000)
  expect (cool.wear, hot.wear) == (1000, 1400)
}

test "a worn pack runs hotter than a new one" {
  var fresh = sample(50), worn = sample(50, cycles: 600)
  fresh.give_out(560)
  worn.give_out(560)
  expect (fresh.temperature, worn.temperature) == (30_400, 30_600)
}

test "fans close a twentieth of the gap to the air each minute" {
  expect sample(50, degrees: 50).temperature_after(30_000, :fanned) == 49_000
  expect sample(50, degrees: 50).temperature_after(30_000, :still) == 49_400
}
