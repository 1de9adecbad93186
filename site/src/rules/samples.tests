// Packs and fleets for the tests, written in the units that a person would use.
import ./fleet { Fleet }
import ./pack { Batch, Pack, capacity, degree, one_percent }

pub fn sample(
  percent: Int,
  degrees: Int = 30,
  cycles: Int = 0,
  batch: Batch = :a,
  is_recalled: Bool = false,
) -> Pack {
  Pack {
    batch,
    charge: percent * one_percent,
    temperature: degrees * degree,
    wear: cycles * capacity,
    is_recalled,
  }
}

pub const single_scooter = 0
pub const twin_scooter = 1

// A fleet whose first cabinet holds these packs, so that each one's id is its slot's number. Three
// low packs follow them: one on the single scooter, and two on the twin.
pub fn cabinet_of(packs: [Pack]) -> Fleet {
  var fleet = Fleet()
  for number, pack in packs { fleet.add(pack, :slot(0, number)) }
  fleet.add(sample(15), :scooter(single_scooter, :front))
  fleet.add(sample(12), :scooter(twin_scooter, :front))
  fleet.add(sample(10), :scooter(twin_scooter, :rear))
  fleet
}

// How many of these packs are ready, or could be after three hours at this limit.
pub fn packs_in_reach(packs: [Pack], limit: Size, minimum: Int) -> Int {
  var energy = limit * 180, count = 0
  for pack in packs.filter(pack => not pack.is_locked()).sorted_by(pack => -pack.charge) {
    energy -= max(minimum * 900 - pack.charge, 0)
    if energy >= 0 { count += 1 }
  }

  count
}
