// Counting packs by where they are.
import ./custody { Place }
import ./fleet { Fleet }
import ./pack { Batch, Pack }

pub data Census { on_scooters: Size = 0, in_slots: Size = 0, in_vans: Size = 0 }

pub fn Census.total(self) -> Int { @on_scooters + @in_slots + @in_vans }

pub fn Census.is_all_in_vans(self) -> Bool { @in_vans == @total() }

fn count(places: [Place]) -> Census {
  claim result.total() == places.size

  var census = Census {}
  for place in places {
    match place {
      :scooter(_, _) => census.on_scooters += 1
      :slot(_, _) => census.in_slots += 1
      :van(_, _) => census.in_vans += 1
    }
  }

  census
}

pub fn of_fleet(fleet: Fleet) -> Census {
  claim result.total() == fleet.packs.size

  count(fleet.custody.places)
}

pub fn of_those(fleet: Fleet, is_wanted: fn(Pack) -> Bool) -> Census {
  claim result.total() == fleet.packs.count(is_wanted)

  var places = List<Place>()
  for id, pack in fleet.packs {
    if is_wanted(pack) { places.push(fleet.place(id)) }
  }

  count(places)
}

pub fn of_batch(fleet: Fleet, batch: Batch) -> Census {
  of_those(fleet, pack => pack.batch == batch)
}
