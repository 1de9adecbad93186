// The vans' stops at the cabinets.
part of city

// Whether each pack that has gone into a van is on a real rack, and no recalled one has left a van.
spec fn respects_vans(before: Fleet, after: Fleet, van_count: Size) -> Bool {
  after.packs.size == before.packs.size and every id, pack in before.packs {
    (from, to) = (before.place(id), after.place(id))
    if to != from {
      not (pack.is_recalled and from is :van(_, _))
        and if to is :van(van, rack) { van < van_count and rack < service.racks_a_van }
    }
  }
}

fn City.move_vans(edit self) {
  claim @fleet.packs == old @fleet.packs and respects_locks(old @fleet, @fleet)
  claim every scooter: ScooterId { keeps_packs(old @fleet, @fleet, scooter) }
  claim every id, from in old @fleet.custody.places {
    if @fleet.is_on_scooter(id) { @fleet.place(id) == from }
  }

  claim respects_vans(old @fleet, @fleet, old @vans.size)

  for id in 0..@vans.size {
    if not @vans[id].spend_minute() { continue }
    site = @vans[id].goal
    rotation: Rotation = if site.is_busy() { :take_worn } else { :leave_worn }
    work = service.visit(
      edit @fleet,
      site.cabinet(),
      id,
      if @policy == :planned { rotation } else { none },
    )
    if work != Work {} { @record(site, :serviced(id, work)) }
    taken = @vans.map(van => van.goal)
    @vans[id].move_on(@fleet, taken)
  }
}
