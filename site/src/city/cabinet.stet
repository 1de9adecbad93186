// A cabinet's power supply and its recent history. Its packs are in the fleet.
import ../rules/custody { PackId, ScooterId, VanId }
import ../rules/service { Work }
import ./day { Minute }
import ./sites { Site }

pub const full_supply = 4200
pub type Supply = Int where 0 <= it <= full_supply

const events_kept = 5

pub data Handed { id: PackId, percent: Int }

pub type SwapKind = usual | last_resort

pub type Happening =
  | swapped(rider: ScooterId, packs: List<Handed>, kind: SwapKind)
  | turned_away(rider: ScooterId, needed_pair: Bool)
  | sent_on(rider: ScooterId, to: Site)
  | serviced(van: VanId, work: Work)

pub data Event { key serial: Size, at: Minute, happening: Happening }

pub data Cabinet {
  supply: Supply = full_supply,
  is_cut_by_hand: Bool = false,
  // The newest comes first.
  events: List<Event> = [],
}

pub fn Cabinet.record(edit self, at: Minute, happening: Happening) {
  serial = @events.first().map(event => event.serial + 1) else 0
  @events.insert(0, Event { serial, at, happening })
  @events.truncate(events_kept)
}
