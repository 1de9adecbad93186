// The whole simulation, which moves on a minute at a time. This file has the minute and what it
// promises, and each of its parts does one of the minute's jobs.
import ../rules/census
import ../rules/custody { CabinetId, PackId, Place, ScooterId, cabinet_count, slots_a_cabinet }
import ../rules/fleet {
  Fleet, Offer, has_full_set, is_better_off, keeps_packs, keeps_recalls, respects_locks,
}
import ../rules/handout
import ../rules/pack { Batch, capacity }
import ../rules/planner { Brief, Order, Outlook }
import ../rules/policy { Policy }
import ../rules/service { Rotation, Work }
import ../rules/terms { Terms }
import ./cabinet { Cabinet, Handed, Happening, Supply, SwapKind }
import ./day { Minute, Weather }
import ./recall_clocks { RecallClocks }
import ./rider { Rider, patience_minutes }
import ./schedule { Schedule, keeps_bookings }
import ./sites { Site }
import ./stock
import ./tally { Tally, minutes_a_sample }
import ./van { Van }

part power, routing, serving, van_stops

pub data City {
  policy: Policy,
  fleet: Fleet,
  riders: List<Rider>,
  vans: List<Van> = [Van(0, :wulin), Van(1, :binjiang)],
  cabinets: [Cabinet; cabinet_count] = [Cabinet {}; cabinet_count],
  schedule: Schedule = Schedule(),
  terms: Terms = Terms {},
  weather: Weather = :summer,
  now: Minute = 0,
  today: Tally = Tally(),
  recall_clocks: RecallClocks = RecallClocks(),
}

// Two cities with the same seed start with the same packs and the same riders.
pub fn City.new(policy: Policy, seed: Int) -> City {
  riders = List.filled_by(stock.scooter_count, id => Rider(id, seed))
  var city = City { policy, fleet: stock.opening_fleet(seed), riders }
  city.today.sample(city.ready_count())
  city
}

pub fn City.ready_at(self, site: Site) -> List<PackId> {
  handout.ready_packs(@fleet, site.cabinet(), @terms)
}

pub fn City.ready_count(self) -> Size {
  claim (result > 0)
    == any id, pack in @fleet.packs { @fleet.place(id) is :slot(_, _) and @terms.is_ready(pack) }

  Site.all.sum(site => @ready_at(site).size)
}

pub fn City.waiting_at(self, site: Site) -> Size {
  @riders.count(rider => rider.errand is :waiting(_, _) and rider.site() == site)
}

// Whether all that the operator has set is as it was.
spec fn keeps_settings(before: City, after: City) -> Bool {
  after.policy == before.policy
    and after.terms == before.terms
    and after.weather == before.weather
    and keeps_bookings(before.schedule, after.schedule)
    and every id in 0..cabinet_count {
      after.cabinets[id].supply == before.cabinets[id].supply
        and after.cabinets[id].is_cut_by_hand == before.cabinets[id].is_cut_by_hand
    }
}

// The city partway through the coming minute, when the riders have moved and none has been served.
spec fn City.before_swaps(self) -> City {
  var city = self
  city.charge_packs()
  city.move_riders()
  city
}

pub fn City.step(edit self) {
  // A recall, a cut or any other setting stays until the operator changes it.
  claim keeps_recalls(old @fleet, @fleet) and keeps_settings(old self, self)
  claim @now == old @now + 1

  // A pack in a slot takes just the watts that were shown for it, and no other gains any charge.
  claim every id, pack in old @fleet.packs {
    if old @fleet.place(id) is :slot(cabinet, number) {
      @fleet.packs[id].charge == pack.charge + (old self).plans()[cabinet][number].watts
    } else {
      @fleet.packs[id].charge <= pack.charge
    }
  }

  // Nothing charges in a cabinet that's cut, by hand or by a booking.
  claim every id, pack in old @fleet.packs {
    if old @fleet.place(id) is :slot(cabinet, _) and (old self).is_cut(Site.all[cabinet]) {
      @fleet.packs[id].charge == pack.charge
    }
  }

  // Whatever the planner and the riders do, a pack that begins the minute recalled or overheated
  // gains no charge in it, and goes to no rider.
  claim every id, pack in old @fleet.packs {
    if pack.is_recalled or pack.is_overheated() {
      @fleet.packs[id].charge <= pack.charge
        and (@fleet.place(id) is not :scooter(_, _) or @fleet.place(id) == old @fleet.place(id))
    }
  }

  // A rider keeps the old pack or pair, or else leaves with as many, which are within the present
  // gap. They have the operator's present minimum, or 50% if the rider is due a last resort.
  claim every scooter: ScooterId {
    keeps_packs(old @fleet, @fleet, scooter)
      or has_full_set(old @fleet, @fleet, scooter, old @terms)
      or ((old self).before_swaps().is_due_last_resort(scooter)
        and has_full_set(old @fleet, @fleet, scooter, from_half(old @terms)))
  }

  // Nobody is left worse off by taking packs that are below the minimum.
  claim every scooter: ScooterId {
    keeps_packs(old @fleet, @fleet, scooter)
      or has_full_set(old @fleet, @fleet, scooter, old @terms)
      or is_better_off((old self).before_swaps().fleet, @fleet, scooter)
  }

  // A pack goes only to a rider who's waiting at its cabinet. It may have been left there by
  // another rider in the same minute.
  claim every id, from in old @fleet.custody.places {
    to = @fleet.place(id)
    if to is :scooter(_, _) and to != from {
      (old self).before_swaps().are_at_one_cabinet(from, to)
    }
  }

  // Everyone who's waiting gets a turn.
  claim every id, rider in (old self).before_swaps().riders {
    if rider.waiting_site() is some(site) { City.serve(id: id, site: site) called }
  }

  // A recalled pack that has reached a van stays there, so a recall never loses ground. And no pack
  // is put in a van or a rack that doesn't exist.
  claim respects_vans(old @fleet, @fleet, old @vans.size)

  // A recall's clock starts again just when its count in vans rises, and no minute starts or stops
  // one.
  claim every batch: Batch {
    since = old @recall_clocks.running_since(batch, @fleet)
    has_risen = census.count_in_vans(@fleet, batch) > census.count_in_vans(old @fleet, batch)
    @recall_clocks.running_since(batch, @fleet)
      == if since is not none and has_risen { some(@now) } else { since }
  }

  // Nothing hides a stuck recall: its clock runs on unless one of its own packs has reached a van.
  claim every batch: Batch {
    since = old @recall_clocks.running_since(batch, @fleet)
    @recall_clocks.running_since(batch, @fleet) == since or any id, pack in old @fleet.packs {
      pack.batch == batch
        and old @fleet.place(id) is not :van(_, _)
        and @fleet.place(id) is :van(_, _)
    }
  }

  @charge_packs()
  @move_riders()
  @serve_riders()

  // So far, nothing has gone into a van or come out of one.
  prove @vans.size == old @vans.size and every id, from in old @fleet.custody.places {
    @fleet.place(id) == from or (from is not :van(_, _) and @fleet.place(id) is not :van(_, _))
  }

  prove every batch: Batch {
    census.count_in_vans(@fleet, batch) == census.count_in_vans(old @fleet, batch)
  }

  @move_vans()
  @fleet.settle_heat(@weather.air(@now))
  @now += 1
  if @now % day.minutes_a_day == 0 { @today = Tally() }
  if @now % minutes_a_sample == 0 { @today.sample(@ready_count()) }
}

pub fn City.run(edit self, minutes: Size) {
  claim keeps_recalls(old @fleet, @fleet) and keeps_settings(old self, self)
  claim @now == old @now + minutes

  for _ in 0..minutes { @step() }
}

fn City.move_riders(edit self) {
  claim identical(@fleet.custody, old @fleet.custody)
  claim respects_locks(old @fleet, @fleet)
  claim every id, pack in old @fleet.packs {
    if old @fleet.is_on_scooter(id) {
      @fleet.packs[id].charge <= pack.charge
    } else {
      @fleet.packs[id] == pack
    }
  }

  for id in 0..@riders.size {
    if @riders[id].decides_to_swap(@fleet, @now) { @send_to_swap(id) }
    watts = @riders[id].spend_minute(@fleet, @now)
    if watts > 0 { @fleet.drive(id, watts) }
  }
}

// Puts this in the cabinet's history, and in the counts of a booked cut that's under way there.
fn City.record(edit self, site: Site, happening: Happening) {
  @cabinets[site.cabinet()].record(@now, happening)
  @schedule.count(site, @now, happening)
}
