// Each cabinet's power and forecast, and the charging that's planned from them.
part of city

pub fn City.is_cut(self, site: Site) -> Bool {
  claim result
    == (@cabinets[site.cabinet()].is_cut_by_hand
      or any booking in @schedule.bookings { booking.cut.is_in_force(site, @now) })

  @cabinets[site.cabinet()].is_cut_by_hand or @schedule.cuts_off(site, @now)
}

// The doors run on a backup battery, so a cut only stops the charging.
pub fn City.limit(self, site: Site) -> Supply {
  if @is_cut(site) { 0 } else { @cabinets[site.cabinet()].supply }
}

pub fn City.has_power(self, site: Site) -> Bool { @limit(site) > 0 }

fn City.is_preparing(self, site: Site) -> Bool {
  @policy == :planned and @schedule.prepares_for(site, @now) is not none
}

// The usual demand for the time of day, or the riders who are already coming if they want more.
pub fn City.outlook(self, site: Site) -> Outlook {
  // The forecast is never less than the packs of the riders who are coming here or waiting here.
  spec wanted = @packs_bound_for(site)
  claim result.next_hour >= wanted and result.next_three_hours >= wanted

  coming = @packs_wanted_at(site)
  usual = (site.usual_demand(@now, 1), site.usual_demand(@now, 3))
  Outlook {
    next_hour: max(usual.0.round().to_int_clamped(0, 999), coming),
    next_three_hours: max(usual.1.round().to_int_clamped(0, 999), coming),
  }
}

// What the cabinet will do with each slot in the coming minute.
pub fn City.plan(self, site: Site) -> List<Order> {
  spec supply = if @is_cut(site) { 0 } else { @cabinets[site.cabinet()].supply }

  // The planner is told the operator's present settings, and this cabinet's own forecast.
  claim result == planner.plan(
    @fleet,
    Brief {
      cabinet: site.cabinet(),
      limit: supply,
      terms: @terms,
      outlook: @outlook(site),
      is_preparing: @is_preparing(site),
    },
    @policy,
  )
  claim result.size == slots_a_cabinet and result.sum(order => order.watts) <= supply
  claim if @is_cut(site) {
    every order in result { order.watts == 0 }
  }

  claim every number, order in result {
    order.is_true_of(@fleet.pack_in(site.cabinet(), number), @terms, @policy)
  }

  // With a cut three hours off or less, the planner lets no pack rest or take its time.
  claim if @policy == :planned and @schedule.has_cut_soon(site, @now) {
    every order in result { order.duty is not :resting | :gentle }
  }

  brief = Brief {
    cabinet: site.cabinet(),
    limit: @limit(site),
    terms: @terms,
    outlook: @outlook(site),
    is_preparing: @is_preparing(site),
  }

  planner.plan(@fleet, brief, @policy)
}

// These are the orders that the page shows, and that the coming minute carries out.
pub fn City.plans(self) -> List<List<Order>> {
  claim result.size == cabinet_count and every site: Site { result[site.cabinet()] == @plan(site) }

  claim every id, orders in result {
    orders.size == slots_a_cabinet
      and orders.sum(order => order.watts) <= @limit(Site.all[id])
      and every number, order in orders {
        order.is_true_of(@fleet.pack_in(id, number), @terms, @policy)
          and (order.watts == 0 or not @is_cut(Site.all[id]))
      }
  }

  Site.all.map(site => @plan(site))
}

fn City.charge_packs(edit self) {
  claim respects_locks(old @fleet, @fleet)
  claim identical(@fleet.custody, old @fleet.custody)
  claim every id, pack in old @fleet.packs {
    if @fleet.place(id) is :slot(cabinet, number) {
      @fleet.packs[id].charge == pack.charge + (old self).plans()[cabinet][number].watts
    } else {
      @fleet.packs[id] == pack
    }
  }

  claim every id, pack in old @fleet.packs {
    if @fleet.place(id) is :slot(cabinet, _) and (old self).is_cut(Site.all[cabinet]) {
      @fleet.packs[id].charge == pack.charge
    }
  }

  plans = @plans()
  for cabinet, orders in plans {
    invariant every id, pack in old @fleet.packs {
      if @fleet.place(id) is :slot(holder, number) and holder < cabinet {
        @fleet.packs[id].charge == pack.charge + plans[holder][number].watts
      } else {
        @fleet.packs[id] == pack
      }
    }

    watts = orders.map(order => order.watts)

    // The fleet has no reason to cut this plan short.
    prove watts.size == slots_a_cabinet and watts.sum() <= @limit(Site.all[cabinet])
    prove every id, pack in @fleet.packs {
      if @fleet.place(id) is :slot(holder, number) and holder == cabinet {
        watts[number] == plans[holder][number].watts
          and pack == old @fleet.packs[id]
          and (watts[number] == 0
            or (pack.may_charge() and pack.charge + watts[number] <= capacity))
      }
    }

    _ = @fleet.charge(cabinet, watts, @limit(Site.all[cabinet]))
  }
}
