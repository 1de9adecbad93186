// Counting packs by where they are.
import ./custody { Place }
import ./fleet { Fleet }
import ./pack { Batch, Pack, batch_count }

pub data Census { on_scooters: Size = 0, in_slots: Size = 0, in_vans: Size = 0 }

pub fn Census.total(self) -> Int { @on_scooters + @in_slots + @in_vans }

pub fn Census.is_all_in_vans(self) -> Bool { @in_vans == @total() }

fn count(places: [Place]) -> Census {
  claim result.total() == places.size
  claim result.on_scooters == places.count(place => place is :scooter(_, _))
  claim result.in_vans == places.count(place => place is :van(_, _))

  var census = Census {}
  for place in places {
    match place {
      :scooter(_, _) => census.on_scooters += 1
      :slot(_, _) => census.in_slots += 1
      :van(_, _) => census.in_vans += 1
    }
  }

  census
}

pub fn of_fleet(fleet: Fleet) -> Census {
  claim result.total() == fleet.packs.size

  count(fleet.custody.places)
}

pub fn of_those(fleet: Fleet, is_wanted: fn(Pack) -> Bool) -> Census {
  claim result.total() == fleet.packs.count(is_wanted)
  claim result.in_vans == range_list(0, fleet.packs.size)
    .count(id => is_wanted(fleet.packs[id]) and fleet.place(id) is :van(_, _))
  claim result.is_all_in_vans() == every id, pack in fleet.packs {
    if is_wanted(pack) { fleet.place(id) is :van(_, _) }
  }

  claim (result.on_scooters > 0)
    == any id, pack in fleet.packs { is_wanted(pack) and fleet.is_on_scooter(id) }

  var places = List<Place>()
  for id, pack in fleet.packs {
    if is_wanted(pack) { places.push(fleet.place(id)) }
  }

  count(places)
}

pub spec fn count_in_vans(fleet: Fleet, batch: Batch) -> Int {
  range_list(0, fleet.packs.size)
    .count(id => fleet.packs[id].batch == batch and fleet.place(id) is :van(_, _))
}

pub fn of_batch(fleet: Fleet, batch: Batch) -> Census {
  claim result.in_vans == count_in_vans(fleet, batch)

  of_those(fleet, pack => pack.batch == batch)
}

// How many of each batch's packs are in vans, in the order of the batches.
pub type VanCounts = [Size; batch_count]

pub fn in_vans_by_batch(fleet: Fleet) -> VanCounts {
  claim every batch: Batch { result[Int(batch)] == count_in_vans(fleet, batch) }

  var counts: VanCounts = [0; batch_count]
  for id, pack in fleet.packs {
    if fleet.place(id) is :van(_, _) { counts[Int(pack.batch)] += 1 }
  }

  counts
}
