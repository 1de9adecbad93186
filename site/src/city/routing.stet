// Which cabinet a rider goes to.
part of city

// How many packs are needed by the riders who are coming to this cabinet or waiting at it.
fn City.packs_wanted_at(self, site: Site) -> Int {
  claim result
    == @riders.filter(rider => rider.site() == site).sum(rider => @fleet.packs_on(rider.id).size)

  var wanted = 0
  for rider in @riders {
    if rider.site() == site { wanted += @fleet.packs_on(rider.id).size }
  }

  wanted
}

fn City.is_bare_for(self, id: ScooterId, site: Site) -> Bool {
  handout.is_bare(@fleet, site.cabinet(), id)
}

// Whether a rider who's setting off may choose this cabinet.
spec fn City.is_choice(self, id: ScooterId, site: Site) -> Bool {
  not @is_bare_for(id, site) or every other: Site { @is_bare_for(id, other) }
}

// Whether the cabinet is a choice that has power, or can spare this rider's packs.
spec fn City.is_promising(self, id: ScooterId, site: Site) -> Bool {
  wanted =
    @riders.filter(rider => rider.site() == site).sum(rider => @fleet.packs_on(rider.id).size)
  @is_choice(id, site)
    and ((not @is_cut(site) and @cabinets[site.cabinet()].supply != 0)
      or (@is_stocked_for(id, site) and @ready_at(site).size - wanted >= @fleet.packs_on(id).size))
}

fn City.send_to_swap(edit self, id: Size) {
  proved require id < @riders.size
  claim identical(@fleet, old @fleet)

  // The rider sets off for the nearest promising cabinet, or for the nearest choice if none is.
  spec is_hopeless = every site: Site { not (old self).is_promising(id, site) }
  claim @riders[id].errand is :seeking(goal)
    and (old self).is_choice(id, goal)
    and (is_hopeless or (old self).is_promising(id, goal))
    and every site: Site {
      if (is_hopeless and (old self).is_choice(id, site)) or (old self).is_promising(id, site) {
        old @riders[id].distance_to(goal) <= old @riders[id].distance_to(site)
      }
    }

  // Nobody sets off for a bare cabinet while there's one that isn't.
  claim if @riders[id].site() is some(goal) and (old self).is_bare_for(id, goal) {
    every site: Site { (old self).is_bare_for(id, site) }
  }

  // Nobody has to ride past a cabinet that has power and isn't bare, or counts as turned away for
  // being sent on.
  claim every site: Site {
    if (old self).has_power(site)
        and not (old self).is_bare_for(id, site)
        and @riders[id].site() is some(goal) {
      old @riders[id].distance_to(goal) <= old @riders[id].distance_to(site)
    }
  }

  claim identical(@today, old @today)

  nearest = @riders[id].nearest(Site.all)
  choices = sites.without_bare(Site.all, @bare_sites(id))
  promising = @promising_sites(id, choices)
  goal = @riders[id].nearest(if promising.is_empty() { choices } else { promising })
  @riders[id].set_off(goal)
  if goal != nearest { @record(nearest, :sent_on(id, goal)) }
}

fn City.bare_sites(self, id: Size) -> List<Site> {
  claim every site: Site { result.has(site) == @is_bare_for(id, site) }

  Site.all.filter(site => @is_bare_for(id, site))
}

fn City.promising_sites(self, id: Size, choices: [Site]) -> List<Site> {
  proved require every site: Site { choices.has(site) == @is_choice(id, site) }
  claim every site: Site { result.has(site) == @is_promising(id, site) }

  choices.filter(site => @has_power(site) or @can_spare_packs(id, site))
}

fn City.can_spare_packs(self, id: Size, site: Site) -> Bool {
  handout.choose(@fleet, site.cabinet(), id, @terms, @policy) is not none
    and @ready_at(site).size >= @packs_wanted_at(site) + @fleet.packs_on(id).size
}
