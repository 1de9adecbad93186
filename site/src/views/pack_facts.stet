// What the page says about a pack, wherever it is.
import fields
import ../city/city { City }
import ../city/rider
import ../city/sites { Site }
import ../rules/custody { PackId }
import ../rules/planner { Duty, Order }
import ./words

pub data PackFacts {
  id: Int,
  serial: Text,
  batch: Text,
  place: Text,
  state: Text,
  percent: Int,
  degrees: Int,
  cycles: Int,
}

pub PackFacts is fields.Fields

// `plans` has each cabinet's orders.
pub fn facts_of(id: PackId, city: City, plans: [List<Order>]) -> PackFacts {
  pack = city.fleet.packs[id]
  away_state = if city.fleet.is_on_scooter(id) { "In use" } else { "Spare" }
  PackFacts {
    id,
    serial: words.serial(id),
    batch: pack.batch.letter,
    place: place_text(id, city),
    state: duty_of(id, city, plans)?.label else away_state,
    percent: pack.percent(),
    degrees: pack.degrees(),
    cycles: pack.cycles(),
  }
}

// A pack that isn't in a slot has no duty, unless it's locked.
pub fn duty_of(id: PackId, city: City, plans: [List<Order>]) -> Duty? {
  if city.fleet.place(id) is :slot(cabinet, number) { return plans[cabinet][number].duty }
  if city.fleet.packs[id].is_recalled { return :recalled }
  if city.fleet.packs[id].is_overheated() { :overheated } else { none }
}

pub fn reason_for(id: PackId, duty: Duty, city: City) -> Text {
  :slot(cabinet, _) = city.fleet.place(id) else return duty.reason
  words.reason(duty, city.schedule.prepares_for(Site.all[cabinet], city.now))
}

fn place_text(id: PackId, city: City) -> Text {
  match city.fleet.place(id) {
    :slot(cabinet, number) => "{Site.all[cabinet].title}, slot {number + 1}"
    :scooter(scooter, _) => "{rider.name_of(scooter)}’s scooter"
    :van(van, _) => "Van {van + 1}"
  }
}
