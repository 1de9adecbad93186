// Everything that the operator can do to a city.
import ../rules/custody { PackId }
import ../rules/pack { Batch }
import ../rules/terms { Terms }
import ./cabinet { Supply }
import ./city { City }
import ./day { Weather }
import ./sites { Site }

pub type Command =
  | set_supply(Site, Supply)
  | set_cut(Site, Bool)
  | set_terms(Terms)
  | set_weather(Weather)
  | set_recalled(Batch, Bool)
  | overheat(PackId)

pub fn Command.apply(self, edit city: City) {
  // No command moves a pack or changes its charge.
  claim identical(city.fleet.custody, old city.fleet.custody)
  claim every id, pack in old city.fleet.packs { city.fleet.packs[id].charge == pack.charge }

  match self {
    :set_supply(site, supply) => city.cabinets[site.cabinet()].supply = supply
    :set_cut(site, is_cut) => city.cabinets[site.cabinet()].is_cut = is_cut
    :set_terms(terms) => city.terms = terms
    :set_weather(weather) => city.weather = weather
    :set_recalled(batch, is_recalled) => city.fleet.set_recalled(batch, is_recalled)
    :overheat(id) => city.fleet.overheat(id)
  }
}
