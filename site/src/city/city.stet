// The whole simulation, which moves on a minute at a time.
import ../rules/census
import ../rules/custody { CabinetId, PackId, Place, ScooterId, cabinet_count, slots_a_cabinet }
import ../rules/fleet {
  Fleet, Offer, has_full_set, is_better_off, keeps_packs, keeps_recalls, respects_locks,
}
import ../rules/handout
import ../rules/pack { Batch, capacity }
import ../rules/planner { Brief, Order, Outlook }
import ../rules/policy { Policy }
import ../rules/service { Rotation, Work }
import ../rules/terms { Terms }
import ./cabinet { Cabinet, Handed, Happening, Supply }
import ./day { Minute, Weather }
import ./rider { Rider, patience_minutes }
import ./schedule { Schedule, keeps_bookings }
import ./sites { Site }
import ./stock
import ./tally { Tally, minutes_a_sample }
import ./van { Van }

pub data City {
  policy: Policy,
  fleet: Fleet,
  riders: List<Rider>,
  vans: List<Van> = [Van(0, :wulin), Van(1, :binjiang)],
  cabinets: [Cabinet; cabinet_count] = [Cabinet {}; cabinet_count],
  schedule: Schedule = Schedule(),
  terms: Terms = Terms {},
  weather: Weather = :summer,
  now: Minute = 0,
  today: Tally = Tally(),
  // For each recalled batch, when it was recalled or its count in vans last rose.
  waiting_since: Map<Batch, Minute> = Map(),
}

// Two cities with the same seed start with the same packs and the same riders.
pub fn City.new(policy: Policy, seed: Int) -> City {
  riders = List.filled_by(stock.scooter_count, id => Rider(id, seed))
  var city = City { policy, fleet: stock.opening_fleet(seed), riders }
  city.today.sample(city.ready_count())
  city
}

pub fn City.is_cut(self, site: Site) -> Bool {
  claim result
    == (@cabinets[site.cabinet()].is_cut_by_hand
      or any booking in @schedule.bookings { booking.cut.is_in_force(site, @now) })

  @cabinets[site.cabinet()].is_cut_by_hand or @schedule.cuts_off(site, @now)
}

// The doors run on a backup battery, so a cut only stops the charging.
pub fn City.limit(self, site: Site) -> Supply {
  if @is_cut(site) { 0 } else { @cabinets[site.cabinet()].supply }
}

pub fn City.has_power(self, site: Site) -> Bool { @limit(site) > 0 }

fn City.is_preparing(self, site: Site) -> Bool {
  @policy == :planned and @schedule.prepares_for(site, @now) is not none
}

pub fn City.ready_at(self, site: Site) -> List<PackId> {
  handout.ready_packs(@fleet, site.cabinet(), @terms)
}

pub fn City.ready_count(self) -> Size {
  claim (result > 0)
    == any id, pack in @fleet.packs { @fleet.place(id) is :slot(_, _) and @terms.is_ready(pack) }

  Site.all.sum(site => @ready_at(site).size)
}

pub fn City.waiting_at(self, site: Site) -> Size {
  @riders.count(rider => rider.errand is :waiting(_, _) and rider.site() == site)
}

// How many packs are needed by the riders who are coming to this cabinet or waiting at it.
fn City.packs_wanted_at(self, site: Site) -> Int {
  claim result
    == @riders.filter(rider => rider.site() == site).sum(rider => @fleet.packs_on(rider.id).size)

  var wanted = 0
  for rider in @riders {
    if rider.site() == site { wanted += @fleet.packs_on(rider.id).size }
  }

  wanted
}

// The usual demand for the time of day, or the riders who are already coming if they want more.
pub fn City.outlook(self, site: Site) -> Outlook {
  // The forecast is never less than the packs of the riders who are coming here or waiting here.
  spec wanted =
    @riders.filter(rider => rider.site() == site).sum(rider => @fleet.packs_on(rider.id).size)
  claim result.next_hour >= wanted and result.next_three_hours >= wanted

  coming = @packs_wanted_at(site)
  usual = (site.usual_demand(@now, 1), site.usual_demand(@now, 3))
  Outlook {
    next_hour: max(usual.0.round().to_int_clamped(0, 999), coming),
    next_three_hours: max(usual.1.round().to_int_clamped(0, 999), coming),
  }
}

// What the cabinet will do with each slot in the coming minute.
pub fn City.plan(self, site: Site) -> List<Order> {
  spec supply = if @is_cut(site) { 0 } else { @cabinets[site.cabinet()].supply }

  // The planner is told the operator's present settings, and this cabinet's own forecast.
  claim result == planner.plan(
    @fleet,
    Brief {
      cabinet: site.cabinet(),
      limit: supply,
      terms: @terms,
      outlook: @outlook(site),
      is_preparing: @is_preparing(site),
    },
    @policy,
  )
  claim result.size == slots_a_cabinet and result.sum(order => order.watts) <= supply
  claim if @is_cut(site) {
    every order in result { order.watts == 0 }
  }

  claim every number, order in result {
    order.is_true_of(@fleet.pack_in(site.cabinet(), number), @terms, @policy)
  }

  // With a cut three hours off or less, the planner lets no pack rest or take its time.
  claim if @policy == :planned and @schedule.has_cut_soon(site, @now) {
    every order in result { order.duty is not :resting | :gentle }
  }

  brief = Brief {
    cabinet: site.cabinet(),
    limit: @limit(site),
    terms: @terms,
    outlook: @outlook(site),
    is_preparing: @is_preparing(site),
  }

  planner.plan(@fleet, brief, @policy)
}

// These are the orders that the page shows, and that the coming minute carries out.
pub fn City.plans(self) -> List<List<Order>> {
  claim result.size == cabinet_count and every site: Site { result[site.cabinet()] == @plan(site) }

  claim every id, orders in result {
    orders.size == slots_a_cabinet
      and orders.sum(order => order.watts) <= @limit(Site.all[id])
      and every number, order in orders {
        order.is_true_of(@fleet.pack_in(id, number), @terms, @policy)
          and (order.watts == 0 or not @is_cut(Site.all[id]))
      }
  }

  Site.all.map(site => @plan(site))
}

// Whether all that the operator has set is as it was.
spec fn keeps_settings(before: City, after: City) -> Bool {
  after.policy == before.policy
    and after.terms == before.terms
    and after.weather == before.weather
    and keeps_bookings(before.schedule, after.schedule)
    and every id in 0..cabinet_count {
      after.cabinets[id].supply == before.cabinets[id].supply
        and after.cabinets[id].is_cut_by_hand == before.cabinets[id].is_cut_by_hand
    }
}

// Whether each pack that has gone into a van is on a real rack, and no recalled one has left a van.
spec fn respects_vans(before: Fleet, after: Fleet, van_count: Size) -> Bool {
  after.packs.size == before.packs.size and every id, pack in before.packs {
    (from, to) = (before.place(id), after.place(id))
    if to != from {
      not (pack.is_recalled and from is :van(_, _))
        and if to is :van(van, rack) { van < van_count and rack < service.racks_a_van }
    }
  }
}

// The city partway through the coming minute, when the riders have moved and none has been served.
spec fn City.before_swaps(self) -> City {
  var city = self
  city.charge_packs()
  city.move_riders()
  city
}

// The cabinet that has this slot, or at which this scooter's rider is waiting.
spec fn City.cabinet_at(self, place: Place) -> CabinetId? {
  match place {
    :slot(cabinet, _) => cabinet
    :scooter(id, _) => @riders.get(id)?.waiting_site()?.cabinet()
    :van(_, _) => none
  }
}

spec fn City.are_at_one_cabinet(self, one: Place, other: Place) -> Bool {
  @cabinet_at(one) is not none and @cabinet_at(one) == @cabinet_at(other)
}

// Whether Last resort is on, and this rider has waited their ten minutes.
spec fn City.is_due_last_resort(self, id: ScooterId) -> Bool {
  @terms.has_last_resort
    and id < @riders.size
    and @riders[id].errand is :waiting(_, minutes)
    and minutes >= 10
}

// What a last resort has to meet. The claims use this, and share no code with what they check.
spec fn from_half(terms: Terms) -> Terms { Terms { ..terms, minimum: 50 } }

pub fn City.step(edit self) {
  // A recall, a cut or any other setting stays until the operator changes it.
  claim keeps_recalls(old @fleet, @fleet) and keeps_settings(old self, self)
  claim @now == old @now + 1

  // A pack in a slot takes just the watts that were shown for it, and no other gains any charge.
  claim every id, pack in old @fleet.packs {
    if old @fleet.place(id) is :slot(cabinet, number) {
      @fleet.packs[id].charge == pack.charge + (old self).plans()[cabinet][number].watts
    } else {
      @fleet.packs[id].charge <= pack.charge
    }
  }

  // Nothing charges in a cabinet that's cut, by hand or by a booking.
  claim every id, pack in old @fleet.packs {
    if old @fleet.place(id) is :slot(cabinet, _) and (old self).is_cut(Site.all[cabinet]) {
      @fleet.packs[id].charge == pack.charge
    }
  }

  // Whatever the planner and the riders do, a pack that begins the minute recalled or overheated
  // gains no charge in it, and goes to no rider.
  claim every id, pack in old @fleet.packs {
    if pack.is_recalled or pack.is_overheated() {
      @fleet.packs[id].charge <= pack.charge
        and (@fleet.place(id) is not :scooter(_, _) or @fleet.place(id) == old @fleet.place(id))
    }
  }

  // A rider keeps the old pack or pair, or else leaves with as many, which are within the present
  // gap. They have the operator's present minimum, or 50% if the rider is due a last resort.
  claim every scooter: ScooterId {
    keeps_packs(old @fleet, @fleet, scooter)
      or has_full_set(old @fleet, @fleet, scooter, old @terms)
      or ((old self).before_swaps().is_due_last_resort(scooter)
        and has_full_set(old @fleet, @fleet, scooter, from_half(old @terms)))
  }

  // Nobody is left worse off by taking packs that are below the minimum.
  claim every scooter: ScooterId {
    keeps_packs(old @fleet, @fleet, scooter)
      or has_full_set(old @fleet, @fleet, scooter, old @terms)
      or is_better_off((old self).before_swaps().fleet, @fleet, scooter)
  }

  // A pack goes only to a rider who's waiting at its cabinet. It may have been left there by
  // another rider in the same minute.
  claim every id, from in old @fleet.custody.places {
    to = @fleet.place(id)
    if to is :scooter(_, _) and to != from {
      (old self).before_swaps().are_at_one_cabinet(from, to)
    }
  }

  // Everyone who's waiting gets a turn.
  claim every id, rider in (old self).before_swaps().riders {
    if rider.waiting_site() is some(site) { City.serve(id: id, site: site) called }
  }

  // A recalled pack that has reached a van stays there, so a recall never loses ground. And no pack
  // is put in a van or a rack that doesn't exist.
  claim respects_vans(old @fleet, @fleet, old @vans.size)

  // A batch's wait starts again just when its count in vans rises, and no minute begins or ends
  // one.
  claim every batch: Batch {
    since = old @waiting_since.get(batch)
    has_risen = census.count_in_vans(@fleet, batch) > census.count_in_vans(old @fleet, batch)
    @waiting_since.get(batch) == if since is not none and has_risen { some(@now) } else { since }
  }

  // Nothing hides a stuck recall: its wait runs on unless one of its own packs has reached a van.
  claim every batch, since in old @waiting_since {
    @waiting_since.get(batch) == since or any id, pack in old @fleet.packs {
      pack.batch == batch
        and old @fleet.place(id) is not :van(_, _)
        and @fleet.place(id) is :van(_, _)
    }
  }

  were_in_vans = @recalled_in_vans()
  @charge_packs()
  @move_riders()
  @serve_riders()

  // So far, nothing has gone into a van or come out of one.
  prove @vans.size == old @vans.size and every id, from in old @fleet.custody.places {
    @fleet.place(id) == from or (from is not :van(_, _) and @fleet.place(id) is not :van(_, _))
  }

  @move_vans()
  @fleet.settle_heat(@weather.air(@now))
  @now += 1
  @restart_waits(were_in_vans)
  if @now % day.minutes_a_day == 0 { @today = Tally() }
  if @now % minutes_a_sample == 0 { @today.sample(@ready_count()) }
}

pub fn City.run(edit self, minutes: Size) {
  claim keeps_recalls(old @fleet, @fleet) and keeps_settings(old self, self)
  claim @now == old @now + minutes

  for _ in 0..minutes { @step() }
}

fn City.charge_packs(edit self) {
  claim respects_locks(old @fleet, @fleet)
  claim identical(@fleet.custody, old @fleet.custody)
  claim every id, pack in old @fleet.packs {
    if @fleet.place(id) is :slot(cabinet, number) {
      @fleet.packs[id].charge == pack.charge + (old self).plans()[cabinet][number].watts
    } else {
      @fleet.packs[id] == pack
    }
  }

  claim every id, pack in old @fleet.packs {
    if @fleet.place(id) is :slot(cabinet, _) and (old self).is_cut(Site.all[cabinet]) {
      @fleet.packs[id].charge == pack.charge
    }
  }

  plans = @plans()
  for cabinet, orders in plans {
    invariant every id, pack in old @fleet.packs {
      if @fleet.place(id) is :slot(holder, number) and holder < cabinet {
        @fleet.packs[id].charge == pack.charge + plans[holder][number].watts
      } else {
        @fleet.packs[id] == pack
      }
    }

    watts = orders.map(order => order.watts)

    // The fleet has no reason to cut this plan short.
    prove watts.size == slots_a_cabinet and watts.sum() <= @limit(Site.all[cabinet])
    prove every id, pack in @fleet.packs {
      if @fleet.place(id) is :slot(holder, number) and holder == cabinet {
        watts[number] == plans[holder][number].watts
          and pack == old @fleet.packs[id]
          and (watts[number] == 0
            or (pack.may_charge() and pack.charge + watts[number] <= capacity))
      }
    }

    _ = @fleet.charge(cabinet, watts, @limit(Site.all[cabinet]))
  }
}

fn City.move_riders(edit self) {
  claim identical(@fleet.custody, old @fleet.custody)
  claim respects_locks(old @fleet, @fleet)
  claim every id, pack in old @fleet.packs {
    if old @fleet.is_on_scooter(id) {
      @fleet.packs[id].charge <= pack.charge
    } else {
      @fleet.packs[id] == pack
    }
  }

  for id in 0..@riders.size {
    if @riders[id].decides_to_swap(@fleet, @now) { @send_to_swap(id) }
    watts = @riders[id].spend_minute(@fleet, @now)
    if watts > 0 { @fleet.drive(id, watts) }
  }
}

fn City.is_bare_for(self, id: ScooterId, site: Site) -> Bool {
  handout.is_bare(@fleet, site.cabinet(), id)
}

// Whether a rider who's setting off may choose this cabinet.
spec fn City.is_choice(self, id: ScooterId, site: Site) -> Bool {
  not @is_bare_for(id, site) or every other: Site { @is_bare_for(id, other) }
}

// Whether the cabinet is a choice that has power, or can spare this rider's packs.
spec fn City.is_promising(self, id: ScooterId, site: Site) -> Bool {
  wanted =
    @riders.filter(rider => rider.site() == site).sum(rider => @fleet.packs_on(rider.id).size)
  @is_choice(id, site)
    and ((not @is_cut(site) and @cabinets[site.cabinet()].supply != 0)
      or (@is_stocked_for(id, site) and @ready_at(site).size - wanted >= @fleet.packs_on(id).size))
}

fn City.send_to_swap(edit self, id: Size) {
  proved require id < @riders.size
  claim identical(@fleet, old @fleet)

  // The rider sets off for the nearest promising cabinet, or for the nearest choice if none is.
  spec is_hopeless = every site: Site { not (old self).is_promising(id, site) }
  claim @riders[id].errand is :seeking(goal)
    and (old self).is_choice(id, goal)
    and (is_hopeless or (old self).is_promising(id, goal))
    and every site: Site {
      if (is_hopeless and (old self).is_choice(id, site)) or (old self).is_promising(id, site) {
        old @riders[id].distance_to(goal) <= old @riders[id].distance_to(site)
      }
    }

  // Nobody sets off for a bare cabinet while there's one that isn't.
  claim if @riders[id].site() is some(goal) and (old self).is_bare_for(id, goal) {
    every site: Site { (old self).is_bare_for(id, site) }
  }

  // Nobody has to ride past a cabinet that has power and isn't bare, or counts as turned away for
  // being sent on.
  claim every site: Site {
    if (old self).has_power(site)
        and not (old self).is_bare_for(id, site)
        and @riders[id].site() is some(goal) {
      old @riders[id].distance_to(goal) <= old @riders[id].distance_to(site)
    }
  }

  claim identical(@today, old @today)

  nearest = @riders[id].nearest(Site.all)
  choices = sites.without_bare(Site.all, @bare_sites(id))
  promising = @promising_sites(id, choices)
  goal = @riders[id].nearest(if promising.is_empty() { choices } else { promising })
  @riders[id].set_off(goal)
  if goal != nearest { @record(nearest, :sent_on(id, goal)) }
}

fn City.bare_sites(self, id: Size) -> List<Site> {
  claim every site: Site { result.has(site) == @is_bare_for(id, site) }

  Site.all.filter(site => @is_bare_for(id, site))
}

fn City.promising_sites(self, id: Size, choices: [Site]) -> List<Site> {
  proved require every site: Site { choices.has(site) == @is_choice(id, site) }
  claim every site: Site { result.has(site) == @is_promising(id, site) }

  choices.filter(site => @has_power(site) or @can_spare_packs(id, site))
}

fn City.can_spare_packs(self, id: Size, site: Site) -> Bool {
  handout.choose(@fleet, site.cabinet(), id, @terms, @policy) is not none
    and @ready_at(site).size >= @packs_wanted_at(site) + @fleet.packs_on(id).size
}

fn City.serve_riders(edit self) {
  claim @fleet.packs == old @fleet.packs and respects_locks(old @fleet, @fleet)
  claim every scooter: ScooterId {
    keeps_packs(old @fleet, @fleet, scooter)
      or has_full_set(old @fleet, @fleet, scooter, old @terms)
      or ((old self).is_due_last_resort(scooter)
        and has_full_set(old @fleet, @fleet, scooter, from_half(old @terms))
        and is_better_off(old @fleet, @fleet, scooter))
  }

  claim every id, from in old @fleet.custody.places {
    @fleet.place(id) == from or (old self).are_at_one_cabinet(from, @fleet.place(id))
  }

  claim every id, rider in old @riders {
    if rider.waiting_site() is some(site) { City.serve(id: id, site: site) called }
  }

  // Nobody gets a turn before a rider who has waited longer.
  claim before City.serve(_, id, _) {
    id < old @riders.size
      and old @riders[id].errand is :waiting(_, minutes)
      and every other, rider in old @riders {
        if rider.errand is :waiting(site, longer) and longer > minutes {
          City.serve(id: other, site: site) called
        }
      }
  }

  queue = @queue()
  for done, (_, id, site) in queue {
    invariant @riders.size == old @riders.size
    invariant every (_, later, _) in queue[done..] {
      @riders[later].errand == old @riders[later].errand
    }

    invariant every (_, earlier, at) in queue[..done] { City.serve(id: earlier, site: at) called }

    @serve(id, site)
  }
}

// The riders who are at a cabinet, with the longest wait first.
fn City.queue(self) -> List<(Int, Size, Site)> {
  claim every later in 0..result.size {
    every earlier in 0..later { result[earlier].0 >= result[later].0 }
  }

  claim result.all_distinct(((_, id, _)) => id)
  claim every (minutes, id, site) in result {
    id < @riders.size and @riders[id].errand == :waiting(site, minutes)
  }

  claim every id, rider in @riders {
    if rider.errand is :waiting(site, minutes) { result.has((minutes, id, site)) }
  }

  var waiting = List<(Int, Size, Site)>()
  for id, rider in @riders {
    if rider.errand is :waiting(site, minutes) { waiting.push((minutes, id, site)) }
  }

  waiting.sorted_by(((minutes, _, _)) => -minutes)
}

// Whether the cabinet holds a pack or a pair for this rider that meets the present terms.
spec fn City.is_stocked_for(self, id: ScooterId, site: Site) -> Bool {
  any offer: Offer { @fleet.allows(offer, site.cabinet(), id, @terms) }
}

// Whether the cabinet had no fuller pack or pair on these terms than what the scooter has now.
spec fn has_fullest(before: Fleet, after: Fleet, site: Site, id: ScooterId, terms: Terms) -> Bool {
  front = after.at(:scooter(id, :front)) else return false
  taken: Offer = if after.at(:scooter(id, :rear)) is some(rear) {
    :pair(front, rear)
  } else {
    :one(front)
  }

  before.allows(taken, site.cabinet(), id, terms) and every other: Offer {
    if before.allows(other, site.cabinet(), id, terms) {
      other == taken or handout.is_fuller_offer(taken, other, before)
    }
  }
}

fn City.serve(edit self, id: Size, site: Site) {
  proved require id < @riders.size and @riders[id].waiting_site() == site

  // The rider is served just if the cabinet has something for them, or a last resort that they're
  // due and that does them good.
  spec is_stocked = (old self).is_stocked_for(id, site)
  spec is_last_resort = not is_stocked and (old self).is_due_last_resort(id) and any offer: Offer {
    (old @fleet).allows(offer, site.cabinet(), id, from_half(old @terms))
      and (old @fleet).is_improvement(offer, id)
  }

  claim (is_stocked or is_last_resort) == not keeps_packs(old @fleet, @fleet, id)
  claim (is_stocked or is_last_resort) == (@riders[id].errand is :riding(_))
  claim @riders.size == old @riders.size
    and every other, rider in old @riders { other == id or @riders[other].errand == rider.errand }
  claim @fleet.packs == old @fleet.packs and respects_locks(old @fleet, @fleet)
  claim if is_stocked { has_full_set(old @fleet, @fleet, id, old @terms) }
  claim if is_last_resort { has_full_set(old @fleet, @fleet, id, from_half(old @terms)) }

  claim is_stocked or keeps_packs(old @fleet, @fleet, id) or is_better_off(old @fleet, @fleet, id)

  // A last resort is the fullest there is.
  claim if is_last_resort {
    has_fullest(old @fleet, @fleet, site, id, from_half(old @terms))
  }

  claim every other: ScooterId { other == id or keeps_packs(old @fleet, @fleet, other) }

  offer = handout.choose(@fleet, site.cabinet(), id, @terms, @policy)
  if offer is some(packs) and @fleet.swap(packs, site.cabinet(), id, @terms) {
    @see_off(id, site, false)
  } else if @riders[id].errand is :waiting(_, minutes) and minutes >= patience_minutes {
    if @swap_as_last_resort(id, site) { @see_off(id, site, true) } else { @turn_away(id, site) }
  }
}

// Returns false if the rider keeps the old packs.
fn City.swap_as_last_resort(edit self, id: Size, site: Site) -> Bool {
  spec half = from_half(old @terms)
  claim result
    == (old @terms.has_last_resort and any offer: Offer {
      (old @fleet).allows(offer, site.cabinet(), id, half)
        and (old @fleet).is_improvement(offer, id)
    })

  claim if result {
    has_fullest(old @fleet, @fleet, site, id, half) and is_better_off(old @fleet, @fleet, id)
  } else {
    identical(self, old self)
  }

  if not @terms.has_last_resort { return false }
  terms = @terms.for_last_resort()
  offer = handout.fullest(@fleet, site.cabinet(), id, terms) else return false
  @fleet.is_improvement(offer, id) and @fleet.swap(offer, site.cabinet(), id, terms)
}

fn City.see_off(edit self, id: Size, site: Site, is_last_resort: Bool) {
  claim identical(@fleet, old @fleet)

  taken = @fleet.packs_on(id)
  handed = taken.map(pack => Handed { id: pack, percent: @fleet.packs[pack].percent() })
  @today.count_swap(@now, taken.map(pack => @fleet.packs[pack]))
  @record(site, :swapped(id, handed, is_last_resort))
  @riders[id].ride_off()
}

fn City.turn_away(edit self, id: Size, site: Site) {
  claim identical(@fleet, old @fleet)
  claim id < @riders.size and @riders[id].errand is :seeking(_) | :parked

  // If another cabinet has something for the rider, they're sent to one that has.
  claim if any other: Site { other != site and (old self).is_stocked_for(id, other) } {
    id < @riders.size
      and @riders[id].errand is :seeking(next)
      and next != site
      and (old self).is_stocked_for(id, next)
  }

  // Nobody tries a bare cabinet next while there's another to try that isn't.
  claim if id < @riders.size
      and @riders[id].site() is some(next)
      and (old self).is_bare_for(id, next) {
    every other: Site { other == site or (old self).is_bare_for(id, other) }
  }

  stocked = Site.all.filter(
    other => handout.choose(@fleet, other.cabinet(), id, @terms, @policy) is not none
  )
  bare = @bare_sites(id)
  @today.count_turned_away(@now)
  @record(site, :turned_away(id, @fleet.needs_pair(id)))
  @riders[id].look_elsewhere(site, stocked, bare, @now)
}

fn City.move_vans(edit self) {
  claim @fleet.packs == old @fleet.packs and respects_locks(old @fleet, @fleet)
  claim every scooter: ScooterId { keeps_packs(old @fleet, @fleet, scooter) }
  claim every id, from in old @fleet.custody.places {
    if @fleet.is_on_scooter(id) { @fleet.place(id) == from }
  }

  claim respects_vans(old @fleet, @fleet, old @vans.size)

  for id in 0..@vans.size {
    if not @vans[id].spend_minute() { continue }
    site = @vans[id].goal
    rotation: Rotation = if site.is_busy() { :take_worn } else { :leave_worn }
    work = service.visit(
      edit @fleet,
      site.cabinet(),
      id,
      if @policy == :planned { rotation } else { none },
    )
    if work != Work {} { @record(site, :serviced(id, work)) }
    taken = @vans.map(van => van.goal)
    @vans[id].move_on(@fleet, taken)
  }
}

// Puts this in the cabinet's history, and in the counts of a booked cut that's under way there.
fn City.record(edit self, site: Site, happening: Happening) {
  @cabinets[site.cabinet()].record(@now, happening)
  @schedule.count(site, @now, happening)
}

// Each recalled batch's count in vans.
fn City.recalled_in_vans(self) -> Map<Batch, Size> {
  claim every batch: Batch {
    result.get(batch)
      == if @waiting_since.has(batch) { some(census.count_in_vans(@fleet, batch)) } else { none }
  }

  var counts = Map<Batch, Size>()
  for batch, _ in @waiting_since { counts[batch] = census.of_batch(@fleet, batch).in_vans }
  counts
}

fn City.restart_waits(edit self, were_in_vans: Map<Batch, Size>) {
  claim every batch: Batch {
    has_risen =
      were_in_vans.get(batch) is some(count) and census.count_in_vans(@fleet, batch) > count
    @waiting_since.get(batch) == if has_risen { some(@now) } else { old @waiting_since.get(batch) }
  }

  for batch, count in were_in_vans {
    if census.of_batch(@fleet, batch).in_vans > count { @waiting_since[batch] = @now }
  }
}
