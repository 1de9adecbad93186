// The vans' stops at the cabinets.
part of city

// Whether each pack that has gone into a van is on a real rack, and no recalled one has left a van.
spec fn respects_vans(before: Fleet, after: Fleet, van_count: Size) -> Bool {
  after.packs.size == before.packs.size and every id, pack in before.packs {
    (from, to) = (before.place(id), after.place(id))
    if to != from {
      not (pack.is_recalled and from is :van(_, _))
        and if to is :van(van, rack) { van < van_count and rack < service.racks_a_van }
    }
  }
}

fn City.move_vans(edit self) {
  claim @fleet.packs == old @fleet.packs and respects_locks(old @fleet, @fleet)
  claim every scooter: ScooterId { keeps_packs(old @fleet, @fleet, scooter) }
  claim every id, from in old @fleet.custody.places {
    if @fleet.is_on_scooter(id) { @fleet.place(id) == from }
  }

  claim respects_vans(old @fleet, @fleet, old @vans.size)
  claim every batch: Batch {
    since = old @recall_clocks.running_since(batch, @fleet)
    has_risen = census.count_in_vans(@fleet, batch) > census.count_in_vans(old @fleet, batch)
    @recall_clocks.running_since(batch, @fleet)
      == if since is not none and has_risen { some(@now + 1) } else { since }
  }

  var finishing = List<Size>()
  for id in 0..@vans.size {
    if @vans[id].spend_minute() { finishing.push(id) }
  }

  // In most minutes no crew finishes a stop, so there's nothing to count.
  if finishing.is_empty() { return }
  were_in_vans = census.in_vans_by_batch(@fleet)
  for id in finishing { @finish_stop(id) }

  // The packs are in the vans as this minute ends.
  @recall_clocks.note_progress(were_in_vans, census.in_vans_by_batch(@fleet), @now + 1)
}

fn City.finish_stop(edit self, id: Size) {
  site = @vans[id].goal
  rotation: Rotation = if site.is_busy() { :take_worn } else { :leave_worn }
  work = service.visit(
    edit @fleet,
    site.cabinet(),
    id,
    if @policy == :planned { rotation } else { none },
  )
  if work != Work {} { @record(site, :serviced(id, work)) }
  taken = @vans.map(van => van.goal)
  @vans[id].move_on(@fleet, taken)
}
