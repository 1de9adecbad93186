// Which cabinet a rider goes to, on setting off and after giving up.
part of city

// Whether the cabinet holds a pack or a pair for this rider that meets the present terms.
spec fn City.is_stocked_for(self, id: ScooterId, site: Site) -> Bool {
  any offer: Offer { @fleet.allows(offer, site.cabinet(), id, @terms) }
}

// The packs on the scooters that are coming to this cabinet or waiting at it.
spec fn City.packs_bound_for(self, site: Site) -> Int {
  @riders.filter(rider => rider.site() == site).sum(rider => @fleet.packs_on(rider.id).size)
}

// Whether a rider who's setting off may choose this cabinet.
spec fn City.is_choice(self, id: ScooterId, site: Site) -> Bool {
  not @is_bare_for(id, site) or every other: Site { @is_bare_for(id, other) }
}

// Whether the cabinet is a choice that has power, or can spare this rider's packs.
spec fn City.is_promising(self, id: ScooterId, site: Site) -> Bool {
  unclaimed = @ready_at(site).size - @packs_bound_for(site)
  @is_choice(id, site)
    and ((not @is_cut(site) and @cabinets[site.cabinet()].supply != 0)
      or (@is_stocked_for(id, site) and unclaimed >= @fleet.packs_on(id).size))
}

fn City.send_to_swap(edit self, id: Size) {
  proved require id < @riders.size
  claim identical(@fleet, old @fleet)

  // The rider sets off for the nearest promising cabinet, or for the nearest choice if none is.
  spec is_hopeless = every site: Site { not (old self).is_promising(id, site) }
  claim @riders[id].errand is :seeking(goal)
    and (old self).is_choice(id, goal)
    and (is_hopeless or (old self).is_promising(id, goal))
    and every site: Site {
      if (is_hopeless and (old self).is_choice(id, site)) or (old self).is_promising(id, site) {
        old @riders[id].distance_to(goal) <= old @riders[id].distance_to(site)
      }
    }

  // Nobody sets off for a bare cabinet while there's one that isn't.
  claim if @riders[id].site() is some(goal) and (old self).is_bare_for(id, goal) {
    every site: Site { (old self).is_bare_for(id, site) }
  }

  // Nobody has to ride past a cabinet that has power and isn't bare, or counts as turned away for
  // being sent on.
  claim every site: Site {
    if (old self).has_power(site)
        and not (old self).is_bare_for(id, site)
        and @riders[id].site() is some(goal) {
      old @riders[id].distance_to(goal) <= old @riders[id].distance_to(site)
    }
  }

  claim identical(@today, old @today)

  choices = @without_bare(id, Site.all)
  promising = choices.filter(site => @has_power(site) or @can_spare_packs(id, site))
  prove every site: Site { promising.has(site) == @is_promising(id, site) }

  nearest = @riders[id].nearest(Site.all)
  goal = @riders[id].nearest(if promising.is_empty() { choices } else { promising })
  @riders[id].set_off(goal)
  if goal != nearest { @record(nearest, :sent_on(id, goal)) }
}

// The rider gives up on `tried`, and makes for the nearest other cabinet that could serve them. If
// there's none, a rider who's still on shift tries one at random, and the rest park.
fn City.turn_away(edit self, id: Size, tried: Site) {
  proved require id < @riders.size
  claim identical(@fleet, old @fleet)
  claim @riders[id].errand is :seeking(_) | :parked

  // If another cabinet has something for the rider, they're sent to one that has.
  claim if any other: Site { other != tried and (old self).is_stocked_for(id, other) } {
    @riders[id].errand is :seeking(next) and next != tried and (old self).is_stocked_for(id, next)
  }

  // Nobody tries a bare cabinet next while there's another to try that isn't.
  claim if @riders[id].site() is some(next) and (old self).is_bare_for(id, next) {
    every other: Site { other == tried or (old self).is_bare_for(id, other) }
  }

  stocked = Site.all.filter(site => site != tried and @can_serve(id, site))

  // A cabinet that can serve the rider is never bare, so these need none left out.
  prove every site in stocked { not @is_bare_for(id, site) }
  if not stocked.is_empty() {
    @riders[id].set_off(@riders[id].nearest(stocked))
  } else if @riders[id].is_on_shift(@now) {
    choices = @without_bare(id, tried.others())
    guess = @riders[id].pick_at_random(choices)
    @riders[id].set_off(guess)
  } else {
    @riders[id].park()
  }

  @today.count_turned_away(@now)
  @record(tried, :turned_away(id, @fleet.needs_pair(id)))
}

// A rider leaves out the cabinets that are bare, unless all their choices are.
fn City.without_bare(self, id: Size, choices: [Site]) -> List<Site> {
  spec are_all_bare = every site in choices { @is_bare_for(id, site) }
  claim every site: Site {
    result.has(site) == (choices.has(site) and (are_all_bare or not @is_bare_for(id, site)))
  }

  rest = choices.filter(site => not @is_bare_for(id, site))
  if rest.is_empty() { choices } else { rest }
}

fn City.is_bare_for(self, id: ScooterId, site: Site) -> Bool {
  handout.is_bare(@fleet, site.cabinet(), id)
}

fn City.can_serve(self, id: Size, site: Site) -> Bool {
  claim result == @is_stocked_for(id, site)

  @offer_for(id, site) is not none
}

// Whether it can serve this rider, and has enough ready for those who set off before them too.
fn City.can_spare_packs(self, id: Size, site: Site) -> Bool {
  @can_serve(id, site) and @ready_at(site).size >= @packs_wanted_at(site) + @fleet.packs_on(id).size
}

// How many packs are needed by the riders who are coming to this cabinet or waiting at it.
fn City.packs_wanted_at(self, site: Site) -> Int {
  claim result == @packs_bound_for(site)

  var wanted = 0
  for rider in @riders {
    if rider.site() == site { wanted += @fleet.packs_on(rider.id).size }
  }

  wanted
}
