// A slow, plain model of what a minute may do. It checks a minute against the brief without any of
// the code that enforces it, so keep the two apart, however alike they look.
import ../rules/custody { Place }
import ../rules/fleet { Fleet }
import ../rules/pack { Batch }
import ../rules/samples { packs_in_reach }
import ./city { City }
import ./schedule { Cut }
import ./sites { Site }
import ./stock
import ./streets { Point }
import ./tally { Hour }

// Moves the city on a minute, and checks all that the minute did.
pub fn step_checked(edit city: City) {
  before = copy city
  city.step()
  expect_rules_kept(before, city)
}

pub fn packs_needed(scooter: Size) -> Int {
  if scooter % 4 == 0 { 2 } else { 1 }
}

pub fn count_in_vans(fleet: Fleet, batch: Batch) -> Size {
  var count = 0
  for id, pack in fleet.packs {
    if pack.batch == batch and fleet.place(id) is :van(_, _) { count += 1 }
  }

  count
}

fn expect_rules_kept(before: City, after: City) {
  expect Set.of(after.fleet.custody.places).size == before.fleet.packs.size
  resorted = expect_last_resorts(before, after)
  var drawn = List.filled(8, 0)
  for id, pack in before.fleet.packs {
    (from, to) = (before.fleet.place(id), after.fleet.place(id))
    gained = after.fleet.packs[id].charge - pack.charge
    is_unsafe = pack.is_recalled or pack.temperature >= 52_000
    if gained > 0 {
      :slot(cabinet, _) = from else panic("a pack was charged outside a cabinet")
      expect not is_unsafe and pack.temperature < 40_000
      drawn[cabinet] += gained
    }

    if to != from and to is :scooter(scooter, _) {
      // A pack can pass through a slot within a minute, if two riders swap one after the other.
      expect from is not :van(_, _) and not is_unsafe
      least = if resorted.has(scooter) { 50 } else { before.terms.minimum }
      expect after.fleet.packs[id].percent() >= least
    }
  }

  for i, site in Site.all { expect drawn[i] <= limit_of(before, site) }
  for scooter in 0..stock.scooter_count { expect_whole_set(before, after, scooter) }
  for site in Site.all { expect_cover_for_rest(before, site) }
  for site in Site.all { expect_haste_before_cut(before, site) }
  expect_holders_present(before, after)
  expect_day_counted(before, after)
  expect_true_history(before, after, resorted)
  expect_fair_rotation(before, after)
  passed_over = expect_riders_directed(before, after)
  expect_cuts_counted(before, after, passed_over)
  expect_second_choices(before, after)
}

// The riders whose ten minutes are up are served before any other. If nothing is ready for one,
// they take the fullest from 50%, just if Last resort is on and it does them good. This returns
// those who did.
pub fn expect_last_resorts(before: City, after: City) -> List<Size> {
  var resorted = List<Size>()
  for number, site in Site.all {
    var held =
      List.filled_by(12, slot => slot).filter_map(slot => before.fleet.at(:slot(number, slot)))
    for id, rider in before.riders {
      if rider.errand != :waiting(site, 9) { continue }
      (had, has) = (before.fleet.packs_on(id), after.fleet.packs_on(id))
      fullest = fullest_set(held, had.size, 50, before, after)
      if not fullest_set(held, had.size, before.terms.minimum, before, after).is_empty() {
        expect has != had
      } else if before.terms.has_last_resort and does_good(fullest, had, before, after) {
        expect has == fullest
        resorted.push(id)
      } else {
        expect has == had
      }

      for bay, taken in has {
        if held.find(taken) is some(slot) { held[slot] = had[bay] }
      }
    }
  }

  resorted
}

fn does_good(offered: [Size], own: [Size], before: City, after: City) -> Bool {
  lowest = offered.map(id => after.fleet.packs[id].charge).min() else return false
  own
    .map(id => before.fleet.packs[id])
    .any(pack => pack.charge < lowest or pack.is_recalled or pack.temperature >= 52_000)
}

// This tries every pack or pair of those that are held, which are in the order of their slots.
fn fullest_set(held: [Size], need: Int, least: Int, before: City, after: City) -> List<Size> {
  usable = held.filter(
    id => not before.fleet.packs[id].is_recalled
      and before.fleet.packs[id].temperature < 52_000
      and after.fleet.packs[id].charge >= least * 900
  )
  var best = List<Size>(), most = (0, 0)
  for first in usable {
    for second in usable {
      charges = (after.fleet.packs[first].charge, after.fleet.packs[second].charge)
      is_set = (first == second) == (need == 1)
        and (charges.0 - charges.1).abs() <= before.terms.pair_gap * 900
      if is_set and (best.is_empty() or charges > most) {
        best = if need == 1 { [first] } else { [first, second] }
        most = charges
      }
    }
  }

  best
}

// The cabinet that a rider made for in this minute. They may have got there and swapped already.
fn goal_of(id: Size, before: City, after: City) -> Site? {
  if after.fleet.packs_on(id) == before.fleet.packs_on(id) { return after.riders[id].site() }
  spot = after.riders[id].position(1.0)
  Site.all.first_where(site => spot_of(:slot(site.cabinet(), 0), after) == spot)
}

// The charges of the packs that a cabinet has ready as riders set off, which is after its charging.
fn ready_charges(site: Site, before: City, after: City) -> List<Int> {
  var charges = List<Int>()
  for number in 0..12 {
    id = before.fleet.at(:slot(site.cabinet(), number)) else continue
    charge = after.fleet.packs[id].charge
    if not before.fleet.packs[id].is_locked() and charge >= before.terms.minimum * 900 {
      charges.push(charge)
    }
  }

  charges.sorted()
}

fn count_unrecalled(ids: [Size], city: City) -> Int {
  ids.count(id => not city.fleet.packs[id].is_recalled)
}

// How many packs each cabinet holds, apart from recalled ones.
fn unrecalled_in_cabinets(city: City) -> List<Int> {
  var counts = List.filled(8, 0)
  for id, place in city.fleet.custody.places {
    if place is :slot(cabinet, _) and not city.fleet.packs[id].is_recalled { counts[cabinet] += 1 }
  }

  counts
}

// Those of these cabinets that aren't bare for the rider, or all of them if they all are.
fn choices_among(sites: [Site], scooter: Size, unrecalled: [Int]) -> List<Site> {
  rest = sites.filter(site => unrecalled[site.cabinet()] >= packs_needed(scooter))
  if rest.is_empty() { sites } else { rest }
}

// A rider who gives up tries one of the other cabinets, as those before them in the minute left it.
fn expect_second_choices(before: City, after: City) {
  var unrecalled = unrecalled_in_cabinets(before)
  for id, rider in before.riders {
    :waiting(tried, 9) = rider.errand else continue
    unrecalled[tried.cabinet()] += count_unrecalled(before.fleet.packs_on(id), before)
      - count_unrecalled(after.fleet.packs_on(id), before)
    next = after.riders[id].site() else continue
    expect choices_among(Site.all.filter(site => site != tried), id, unrecalled).has(next)
  }
}

// Each rider who sets off goes to the nearest choice that has power or packs to spare, if any has.
// This returns the nearest cabinet of each who went to another.
fn expect_riders_directed(before: City, after: City) -> List<Site> {
  var promised = List.filled(8, 0), passed_over = List<Site>()
  for id, rider in before.riders {
    if rider.site() is some(site) { promised[site.cabinet()] += packs_needed(id) }
  }

  for id, rider in before.riders {
    if rider.site() is not none { continue }
    goal = goal_of(id, before, after) else continue
    choices = choices_among(Site.all, id, unrecalled_in_cabinets(before))
    var promising = List<Site>()
    for site in choices {
      charges = ready_charges(site, before, after)
      var suits = packs_needed(id) == 1
      for i in 1..charges.size {
        if charges[i] - charges[i - 1] <= before.terms.pair_gap * 900 { suits = true }
      }

      can_spare = suits and charges.size >= promised[site.cabinet()] + packs_needed(id)
      if limit_of(before, site) > 0 or can_spare { promising.push(site) }
    }

    nearest = rider.nearest(Site.all)
    expect goal == rider.nearest(if promising.is_empty() { choices } else { promising })
    promised[goal.cabinet()] += packs_needed(id)
    if goal != nearest { passed_over.push(nearest) }
  }

  passed_over
}

// A minute changes nothing in a booking but its counts, which gain what happened in its cut.
fn expect_cuts_counted(before: City, after: City, passed_over: [Site]) {
  var bookings = copy before.schedule.bookings
  for edit booking in bookings {
    booking.counts.sent_elsewhere += passed_over.count(
      site => is_in_force(booking.cut, site, before.now)
    )
  }

  for id, rider in before.riders {
    has_swapped = after.fleet.packs_on(id) != before.fleet.packs_on(id)
    if not has_swapped and rider.errand is not :waiting(_, 9) { continue }
    site = rider.site() else (goal_of(id, before, after) else panic("a rider swapped nowhere"))
    for edit booking in bookings {
      if not is_in_force(booking.cut, site, before.now) { continue }
      if has_swapped { booking.counts.swaps += 1 } else { booking.counts.turned_away += 1 }
    }
  }

  expect after.schedule.bookings == bookings
}

fn limit_of(city: City, site: Site) -> Size {
  cabinet = city.cabinets[site.cabinet()]
  is_booked = city.schedule.bookings.any(booking => is_in_force(booking.cut, site, city.now))
  if cabinet.is_cut_by_hand or is_booked { 0 } else { cabinet.supply }
}

fn is_in_force(cut: Cut, site: Site, now: Size) -> Bool {
  cut.start <= now < cut.end and not (cut.scope is :only(named) and named != site)
}

// Every pack is with a rider or a van that exists. One that goes between a cabinet and either of
// those does so where they're both drawn.
fn expect_holders_present(before: City, after: City) {
  for id, to in after.fleet.custody.places {
    (from, spot) = (before.fleet.place(id), spot_of(to, after))
    if from != to { expect spot_of(from, after) == spot }
  }
}

fn spot_of(place: Place, city: City) -> Point {
  match place {
    :slot(cabinet, _) => Point { x: F64(Site.all[cabinet].x), y: F64(Site.all[cabinet].y) }
    :scooter(id, _) => city.riders[id].position(1.0)
    :van(id, _) => city.vans[id].position(1.0)
  }
}

// What a cabinet has noted about a rider in this minute is what happened.
fn expect_true_history(before: City, after: City, resorted: [Size]) {
  for number, cabinet in after.cabinets {
    for event in cabinet.events.filter(event => event.at == before.now) {
      match event.happening {
        :swapped(id, handed, kind) => {
          expect (kind == :last_resort) == resorted.has(id)
          expect handed.map(pack => pack.id) == after.fleet.packs_on(id)
          expect handed.all(pack => pack.percent == after.fleet.packs[pack.id].charge / 900)
          expect spot_of(:scooter(id, :front), after) == spot_of(:slot(number, 0), after)
        }
        :turned_away(id, needed_pair) => {
          expect before.riders[id].errand == :waiting(Site.all[number], 9)
          expect after.fleet.packs_on(id) == before.fleet.packs_on(id)
            and needed_pair == (packs_needed(id) == 2)
        }
        :sent_on(id, goal) => {
          expect before.riders[id].site() is none and goal_of(id, before, after) == goal
          expect before.riders[id].nearest(Site.all) == Site.all[number]
            and goal != Site.all[number]
        }
        :serviced(id, _) => expect spot_of(:van(id, 0), after) == spot_of(:slot(number, 0), after)
      }
    }
  }
}

// Recalls aside, only the planner's vans take a pack: a worn one if it's busy there, or else a
// fresh one.
fn expect_fair_rotation(before: City, after: City) {
  for id, pack in after.fleet.packs {
    if not pack.is_recalled
        and before.fleet.place(id) is :slot(cabinet, _)
        and after.fleet.place(id) is :van(_, _) {
      is_quiet = Site.all[cabinet] is :binjiang | :station | :gongchen
      expect before.policy == :planned and is_quiet == (pack.wear < 600 * 90_000)
    }
  }
}

// The day's figures gain what happened in the minute, and start again at midnight.
fn expect_day_counted(before: City, after: City) {
  var hours = copy before.today.hours
  edit hour = hours[before.now / 60 % 24]
  for id, rider in before.riders {
    has = after.fleet.packs_on(id)
    if has != before.fleet.packs_on(id) {
      hour.served += 1
      hour.packs_out += has.size
      hour.worn_out += has.count(pack => after.fleet.packs[pack].wear >= 600 * 90_000)
    } else if rider.errand is :waiting(_, 9) {
      hour.turned_away += 1
      expect after.riders[id].errand is not :waiting(_, _)
    }
  }

  expect after.today.hours == if after.now % 1440 == 0 { List.filled(24, Hour {}) } else { hours }
}

fn expect_cover_for_rest(city: City, site: Site) {
  orders = city.plan(site)
  if not orders.any(order => order.duty == :resting) { return }
  awake = List
    .filled_by(12, number => number)
    .filter(number => orders[number].duty != :resting)
    .filter_map(number => city.fleet.at(:slot(site.cabinet(), number)))
    .map(id => city.fleet.packs[id])
  limit = limit_of(city, site)
  expect not city.ready_at(site).is_empty()
  expect packs_in_reach(awake, limit, city.terms.minimum) >= city.outlook(site).next_three_hours
}

fn expect_haste_before_cut(city: City, site: Site) {
  is_near = city.schedule.bookings.any(
    booking => is_in_force(booking.cut, site, booking.cut.start)
      and 0 < booking.cut.start - city.now <= 180
  )
  if is_near and city.policy == :planned {
    expect not city.plan(site).any(order => order.duty is :resting | :gentle)
  }
}

fn expect_whole_set(before: City, after: City, scooter: Size) {
  (had, has) = (before.fleet.packs_on(scooter), after.fleet.packs_on(scooter))
  expect has.size == packs_needed(scooter)
  if has == had { return }
  expect not has.any(id => had.has(id))
  charges = has.map(id => after.fleet.packs[id].charge).sorted()
  expect charges[charges.size - 1] - charges[0] <= before.terms.pair_gap * 900
}
