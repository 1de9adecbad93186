// Everything that the operator can do to a city.
import ../rules/custody { PackId }
import ../rules/pack { Batch, Pack }
import ../rules/terms { Terms }
import ./cabinet { Cabinet, Supply }
import ./city { City }
import ./day { Weather }
import ./schedule { BookingId, CutRequest, answers_booking }
import ./sites { Site }

pub type Command =
  | set_supply(Site, Supply)
  | set_cut(Site, Bool)
  | book(CutRequest)
  | remove_booking(BookingId)
  | set_terms(Terms)
  | set_weather(Weather)
  | set_recalled(Batch, Bool)
  | overheat(PackId)

pub fn Command.apply(self, edit city: City) {
  // No command moves a pack or changes its charge.
  claim identical(city.fleet.custody, old city.fleet.custody)
  claim every id, pack in old city.fleet.packs { city.fleet.packs[id].charge == pack.charge }

  // A limit or a cut reaches the cabinet that it names, and no other.
  claim every site: Site {
    was = old city.cabinets[site.cabinet()]
    city.cabinets[site.cabinet()] == match self {
      :set_supply(named, supply) if named == site => Cabinet { ..was, supply }
      :set_cut(named, is_cut) if named == site => Cabinet { ..was, is_cut_by_hand: is_cut }
      else => was
    }
  }

  claim match self {
    :book(request) => answers_booking(old city.schedule, city.schedule, request.cut(city.now))
    :remove_booking(id) =>
      city.schedule.bookings == (old city.schedule.bookings).filter(booking => booking.id != id)
    else => identical(city.schedule, old city.schedule)
  }

  // Whatever else is pressed, a booking stands until it's removed by name.
  claim every booking in old city.schedule.bookings {
    self == :remove_booking(booking.id) or city.schedule.bookings.has(booking)
  }

  // A recall reaches every pack of its batch, and a fault reaches its one pack. No other changes.
  claim every id, was in old city.fleet.packs {
    pack = city.fleet.packs[id]
    match self {
      :set_recalled(batch, is_recalled) if batch == was.batch => pack == Pack { ..was, is_recalled }
      :overheat(named) if named == id => pack.degrees() >= 52
        and pack == Pack { ..was, temperature: pack.temperature }
      else => pack == was
    }
  }

  claim city.terms == if self is :set_terms(terms) { terms } else { old city.terms }
  claim city.weather == if self is :set_weather(weather) { weather } else { old city.weather }

  // A recall starts its batch's clock, unless that's running, and lifting it stops the clock.
  claim every batch: Batch {
    since = old city.recall_clocks.running_since(batch, city.fleet)
    has_packs = any pack in old city.fleet.packs { pack.batch == batch }
    city.recall_clocks.running_since(batch, city.fleet) == match self {
      :set_recalled(named, true) if named == batch and has_packs => some(since else city.now)
      :set_recalled(named, false) if named == batch => none
      else => since
    }
  }

  // The riders, the vans, the clock and the day's figures stay as they were.
  claim identical(city, City {
    ..old city,
    fleet: city.fleet,
    cabinets: city.cabinets,
    schedule: city.schedule,
    terms: city.terms,
    weather: city.weather,
    recall_clocks: city.recall_clocks,
  })

  match self {
    :set_supply(site, supply) => city.cabinets[site.cabinet()].supply = supply
    :set_cut(site, is_cut) => city.cabinets[site.cabinet()].is_cut_by_hand = is_cut
    :book(request) => city.schedule.book(request.cut(city.now))
    :remove_booking(id) => city.schedule.remove(id)
    :set_terms(terms) => city.terms = terms
    :set_weather(weather) => city.weather = weather
    :set_recalled(batch, is_recalled) => {
      if is_recalled { city.recall_clocks.note_recall(batch, city.fleet, city.now) }
      city.fleet.set_recalled(batch, is_recalled)
    }
    :overheat(id) => city.fleet.overheat(id)
  }
}
