import random
import ../rules/census
import ../rules/policy { Policy }
import ./day { minutes_a_day }
import ./minute_model { count_in_vans, expect_last_resorts, packs_needed, step_checked }

fn city_at(hour: Size, policy: Policy = :planned) -> City {
  var city = City(policy, 1)
  city.run(hour * 60)
  city
}

test "a recalled batch comes back gradually, and the slots refill once the recall is lifted" (
  batch: Batch,
) {
  var city = city_at(16)
  size = city.fleet.packs.count(pack => pack.batch == batch)
  Command.set_recalled(batch, true).apply(edit city)
  city.run(30)
  expect count_in_vans(city.fleet, batch) < size * 3 / 4
  city.run(10 * 60)
  expect count_in_vans(city.fleet, batch) == size

  Command.set_recalled(batch, false).apply(edit city)
  city.run(4 * 60)
  expect city.fleet.custody.places.count(place => place is :slot(_, _)) == 96
}

test "every minute keeps the rules, whatever the operator does" (
  commands: List<Command>,
  policy: Policy,
) {
  set_time_limit(120s)
  var city = City(policy, 1)
  city.now = 17 * 60
  for command in commands[..min(commands.size, 6)] {
    // The page can only name a pack that exists.
    chosen = if command is :overheat(id) {
      Command.overheat(id % city.fleet.packs.size)
    } else {
      command
    }

    chosen.apply(edit city)
    for _ in 0..15 { step_checked(edit city) }
  }
}

test "every minute keeps the rules through a heatwave, two recalls and a power cut" {
  var city = city_at(14)
  for command in [
    Command.set_weather(:heatwave), :set_recalled(:a, true), :set_recalled(:e, true),
    :set_cut(:hubin, true),
  ] {
    command.apply(edit city)
  }

  var has_overheated = false
  for _ in 0..10 * 60 {
    step_checked(edit city)
    has_overheated = has_overheated or city.fleet.packs.any(pack => pack.is_overheated())
  }

  expect has_overheated
}

test "every minute keeps the rules as a cut and a low limit drain cabinets that rest packs" {
  var city = city_at(6)
  for site in Site.all {
    command: Command = if site.is_busy() { :set_cut(site, true) } else { :set_supply(site, 300) }
    command.apply(edit city)
  }

  expect Site.all.any(site => city.plan(site).any(order => order.duty == :resting))
  for _ in 0..6 * 60 { step_checked(edit city) }
}

test "a booked cut holds when power is restored by hand, and leaves cuts by hand and limits alone" {
  var city = city_at(16, policy: each(Policy.planned, :ordinary))
  for command in [
    Command.set_supply(:hubin, 3000),
    :set_cut(:wulin, true),
    :book(CutRequest { scope: :everywhere, time: 17 * 60, length: 120 }),
  ] {
    command.apply(edit city)
  }

  while city.now < 20 * 60 {
    Command.set_cut(:hubin, false).apply(edit city)
    expect city.limit(:hubin) == if 17 * 60 <= city.now < 19 * 60 { 0 } else { 3000 }
    expect city.limit(:wulin) == 0
    step_checked(edit city)
  }
}

test "every minute keeps the rules through the longest cut, whose counts run on past midnight" {
  var city = city_at(16)
  Command.book(CutRequest { scope: :everywhere, time: 17 * 60, length: 8 * 60 }).apply(edit city)
  for _ in 0..10 * 60 { step_checked(edit city) }
  counts = city.schedule.bookings[0].counts
  expect counts.swaps > 0 and counts.sent_elsewhere > 0
  expect counts.turned_away > city.today.turned_away()
}

test "every minute keeps the rules with Last resort on, through a heatwave, a recall and a booked cut" {
  var city = city_at(16, policy: each(Policy.planned, :ordinary))
  for command in [
    Command.set_terms(Terms { minimum: 95, pair_gap: each(2, 10), has_last_resort: true }),
    :set_weather(:heatwave),
    :set_recalled(:c, true),
    :book(CutRequest { scope: :everywhere, time: 18 * 60, length: 60 }),
  ] {
    command.apply(edit city)
  }

  var needs_met = Set<Int>()
  for _ in 0..8 * 60 {
    before = copy city
    step_checked(edit city)
    for id in expect_last_resorts(before, city) { needs_met.add(packs_needed(id)) }
  }

  expect needs_met.size == 2
}

test "a cabinet that two recalls have emptied turns nobody away all day" {
  var city = City(:planned, 2)
  for (time, batch) in [(21 * 60 + 30, Batch.c), (27 * 60 + 30, :e)] {
    city.run(time - city.now)
    Command.set_recalled(batch, true).apply(edit city)
  }

  city.run(minutes_a_day + 5 * 60 + 14 - city.now)
  while city.now < minutes_a_day + 16 * 60 + 30 {
    step_checked(edit city)
    expect not city.fleet.custody.places.any(place => place is :slot(1, _))
    expect not city.cabinets[1].events.any(
      event => event.at == city.now - 1 and event.happening is :turned_away(_, _)
    )
  }
}

// A command that the page could give. Another test tries settings that its sliders can't reach.
fn drawn_command(edit luck: random.Rng, city: City) -> Command {
  site = Site.all[luck.below(8)]
  match luck.below(8) {
    0 => :set_supply(site, luck.between(0, 14) * 300)
    1 => :set_cut(site, luck.below(3) == 0)
    2 => :set_terms(Terms {
      minimum: luck.between(10, 20) * 5,
      pair_gap: luck.between(1, 15),
      has_last_resort: luck.below(2) == 0,
    })
    3 => :set_weather(Weather.all[luck.below(3)])
    4 => :set_recalled(Batch.all[luck.below(6)], luck.below(2) == 0)
    5 => :book(CutRequest {
      scope: if luck.below(4) == 0 { :everywhere } else { :only(site) },
      time: (city.now / 30 + luck.below(16)) % 48 * 30,
      length: luck.between(1, 16) * 30,
    })
    6 => :remove_booking(luck.below(12))
    else => :overheat(luck.below(city.fleet.packs.size))
  }
}

// Returns whether the city got there within this many hours.
fn run_until(edit city: City, hours: Size, is_done: fn(City) -> Bool) -> Bool {
  for _ in 0..hours * 60 {
    if is_done(city) { return true }
    step_checked(edit city)
  }

  is_done(city)
}

// Undoes all that the operator has done, but for the weather and this batch's recall.
fn restore_all_but(edit city: City, recalled: Batch) {
  Command.set_terms(Terms {}).apply(edit city)
  for batch in Batch.all {
    Command.set_recalled(batch, batch == recalled).apply(edit city)
  }

  for booking in copy city.schedule.bookings { Command.remove_booking(booking.id).apply(edit city) }
  for site in Site.all {
    Command.set_cut(site, false).apply(edit city)
    Command.set_supply(site, 4200).apply(edit city)
  }
}

test "every minute keeps the rules through a day of commands, and then a recall runs to its end" (
  seed: Int,
  policy: Policy,
  batch: Batch,
) {
  set_time_limit(120s)
  var city = City(policy, seed), luck = random.new(seed)
  city.run(luck.below(minutes_a_day))

  // That's about ninety-five commands, and one midnight.
  for _ in 0..minutes_a_day {
    while luck.below(16) == 0 { drawn_command(edit luck, city).apply(edit city) }
    step_checked(edit city)
  }

  restore_all_but(edit city, batch)
  expect run_until(edit city, 24, later => count_in_vans(later.fleet, batch) == 48)
  Command.set_recalled(batch, false).apply(edit city)
  expect run_until(edit city, 6, later => census.of_fleet(later.fleet).in_slots == 96)
}
