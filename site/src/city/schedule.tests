import random

fn hours(scope: Scope, start: Size, end: Size) -> Cut {
  Cut { scope, start: start * 60, end: end * 60 }
}

fn schedule_of(cuts: [Cut]) -> Schedule {
  var schedule = Schedule()
  for cut in cuts { schedule.book(cut) }
  schedule
}

test "a cut starts the next time that the clock shows its time, which is never now" {
  asked = CutRequest { scope: :everywhere, time: 990, length: 480 }
  expect asked.cut(989) == Cut { scope: :everywhere, start: 990, end: 1470 }
  expect [990, 991, 1440, 2430].map(now => asked.cut(now).start) == [2430, 2430, 2430, 3870]

  midnight = CutRequest { ..asked, time: 0 }
  expect [0, 1439, 1_440_000].map(now => midnight.cut(now).start) == [1440, 1440, 1_441_440]
}

test "a cut is prepared for three hours ahead, and is over in the minute that it ends" {
  expect [479, 480, 659, 660, 839, 840].map(now => hours(:everywhere, 11, 14).phase(now))
    == [:booked, :preparing, :preparing, :under_way, :under_way, :over]
}

test "a clash names the first of the cabinets, and not that of the first booking" {
  var schedule = schedule_of([hours(:only(:binjiang), 18, 19), hours(:only(:hubin), 19, 20)])
  expect schedule.clash(hours(:everywhere, 17, 21)) == :hubin
  schedule.book(hours(:everywhere, 17, 21))
  expect schedule.bookings.size == 2 and not schedule.cuts_off(:wulin, 18 * 60)
}

test "cuts that touch run on as one, in whatever order they were booked, until one is cancelled" {
  var schedule = schedule_of([
    hours(:only(:hubin), 22, 25), hours(:everywhere, 21, 22), hours(:only(:hubin), 18, 21),
  ])
  expect schedule.free_from(:hubin, 18 * 60) == 25 * 60
  expect schedule.free_from(:wulin, 21 * 60) == 22 * 60
  schedule.remove(1)
  expect schedule.free_from(:hubin, 18 * 60) == 21 * 60 and schedule.cuts_off(:hubin, 22 * 60)
}

test "a cabinet prepares for the next of its cuts, even during another" {
  schedule = schedule_of([hours(:everywhere, 19, 20), hours(:only(:hubin), 18, 19)])
  expect [14, 15, 17, 18, 19].map(hour => schedule.prepares_for(:hubin, hour * 60))
    == [none, some(18 * 60), some(18 * 60), some(19 * 60), none]
  expect schedule.prepares_for(:wulin, 15 * 60) is none
}

test "a schedule agrees with a plain diary of half hours" (seed: Int) {
  var schedule = Schedule(), luck = random.new(seed), now = 0

  // The diary says which booking has each cabinet's half hour. A row is a start and a booking.
  var diary = Map<(Site, Int), Int>(), rows = List<(Int, Int)>(), taken = 0
  for _ in 0..60 {
    now += luck.below(90)
    chosen = Site.all[luck.below(3)]
    scope: Scope = if luck.below(5) == 0 { :everywhere } else { :only(chosen) }
    named = Site.all.filter(site => scope == :everywhere or site == chosen)
    asked = CutRequest { scope, time: luck.below(48) * 30, length: luck.between(1, 16) * 30 }
    var start = now + 1
    while start % 1440 != asked.time { start += 1 }
    halves = List.filled_by(asked.length / 30, i => start / 30 + i)

    busy = named.first_where(site => halves.any(half => diary.has((site, half))))
    expect schedule.clash(asked.cut(now)) == busy
    schedule.book(asked.cut(now))
    if busy is none {
      for site in named {
        for half in halves { diary[(site, half)] = taken }
      }

      rows.push((start, taken))
      taken += 1
    }

    if luck.below(3) == 0 {
      gone = luck.below(taken + 1)
      schedule.remove(gone)
      diary.retain((_, id) => id != gone)
      rows.retain(((_, id)) => id != gone)
    }

    expect schedule.bookings.map(row => (Int(row.cut.start), Int(row.id))) == rows.sorted()
    for site in Site.all {
      var free = now
      while diary.has((site, free / 30)) { free += 1 }
      expect schedule.free_from(site, now) == free and schedule.cuts_off(site, now) == (free > now)
    }
  }
}
