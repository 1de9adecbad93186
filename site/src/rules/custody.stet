// Who holds each pack. This is the only file that can move one, so the claims here hold for the
// whole page.

pub const cabinet_count = 8
pub const slots_a_cabinet = 12

pub type PackId = Size
pub type CabinetId = Int where 0 <= it < cabinet_count
pub type SlotNumber = Int where 0 <= it < slots_a_cabinet
pub type ScooterId = Size
pub type VanId = Size

// A scooter that takes one pack has only a front bay.
pub type Bay = front | rear

pub type Place =
  | slot(cabinet: CabinetId, number: SlotNumber)
  | scooter(id: ScooterId, bay: Bay)
  | van(id: VanId, rack: Size)

// `places` says where each pack is, and `holders` says which pack each place holds.
pub type Custody { pub readonly places: List<Place>, pub readonly holders: Map<Place, PackId> }
  // Every pack is held by a slot, a scooter or a van, which holds no other.
  claim every pack, place in @places { @holders.get(place) == pack }
  // No other place holds it too, and no place holds a pack that doesn't exist.
  claim every place, pack in @holders { pack < @places.size and @places[pack] == place }

pub fn Custody.new() -> Custody {
  claim result.places.is_empty()

  Custody { places: [], holders: Map() }
}

pub fn Custody.at(self, place: Place) -> PackId? { @holders.get(place) }

// Registers a new pack, whose id is the next in turn.
pub fn Custody.add(edit self, place: Place) {
  require @at(place) is none
  claim @places == old @places + [place]

  @holders[place] = @places.size
  @places.push(place)
}

pub fn Custody.move(edit self, pack: PackId, to: Place) {
  require pack < @places.size and @at(to) is none
  claim @places.size == old @places.size
  claim every id, place in old @places {
    @places[id] == if id == pack { to } else { place }
  }

  _ = @holders.swap_remove(@places[pack])
  @holders[to] = pack
  @places[pack] = to
}

// Puts each of two packs where the other was.
pub fn Custody.exchange(edit self, one: PackId, other: PackId) {
  require one < @places.size and other < @places.size
  claim @places.size == old @places.size
  claim @places[one] == old @places[other] and @places[other] == old @places[one]
  claim every id, place in old @places { id == one or id == other or @places[id] == place }

  @places.swap(one, other)
  @holders[@places[one]] = one
  @holders[@places[other]] = other
}
