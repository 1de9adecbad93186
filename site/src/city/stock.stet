// The packs that the city starts with.
import random
import ../rules/custody { Place, cabinet_count, slots_a_cabinet }
import ../rules/fleet { Fleet }
import ../rules/pack { Batch, Pack, capacity, degree, one_percent }

pub const scooter_count = 120
const van_count = 2
const spares_a_van = 21

// One scooter in this many is a cargo model that takes a pair.
const twin_every = 4

table typical_cycles(batch: Batch) -> Int {
  :a => 700
  :b => 560
  :c => 430
  :d => 310
  :e => 200
  :f => 110
}

pub fn opening_fleet(seed: Int) -> Fleet {
  var fleet = Fleet(), luck = random.new(seed)
  for cabinet in 0..cabinet_count {
    for number in 0..slots_a_cabinet {
      percent = luck.between(40, 100)
      add_pack(edit fleet, :slot(cabinet, number), percent, edit luck)
    }
  }

  for scooter in 0..scooter_count {
    percent = luck.between(25, 95)
    add_pack(edit fleet, :scooter(scooter, :front), percent, edit luck)
    if scooter % twin_every == 0 {
      add_pack(edit fleet, :scooter(scooter, :rear), percent, edit luck)
    }
  }

  for van in 0..van_count {
    for rack in 0..spares_a_van { add_pack(edit fleet, :van(van, rack), 60, edit luck) }
  }

  fleet
}

fn add_pack(edit fleet: Fleet, place: Place, percent: Int, edit luck: random.Rng) {
  batch = Batch.all[fleet.packs.size % Batch.all.size]
  cycles = typical_cycles(batch) + luck.between(-100, 100)
  pack = Pack {
    batch,
    charge: percent * one_percent,
    temperature: 28 * degree,
    wear: cycles * capacity,
  }

  fleet.add(pack, place)
}
