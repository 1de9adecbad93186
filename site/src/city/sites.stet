// Where the cabinets stand, and how busy each usually is.
import ../rules/custody { CabinetId }
import ./day { Minute }
import ./streets { Junction }

// `packs_a_day` is the history that the forecast starts from. It was measured from this simulation.
pub table Site | title: Str        | x: Int | y: Int | packs_a_day: Int {
  wulin        | "Wulin Square"    | 510    | 255    | 55
  hubin        | "Hubin Road"      | 378    | 355    | 70
  hefang       | "Hefang Street"   | 495    | 455    | 65
  qianjiang    | "Qianjiang CBD"   | 745    | 360    | 72
  binjiang     | "Binjiang"        | 705    | 572    | 42
  station      | "East Station"    | 780    | 165    | 50
  gongchen     | "Gongchen Bridge" | 510    | 70     | 53
  huanglong    | "Huanglong"       | 240    | 165    | 65
}

const junctions: List<Junction> = Site.all.map(site => streets.junction_at(site.x, site.y))

pub fn Site.cabinet(self) -> CabinetId {
  // No two sites share a cabinet.
  claim Site.all[result] == self

  Int(self)
}

pub fn Site.junction(self) -> Junction { junctions[Int(self)] }

pub fn Site.is_busy(self) -> Bool { @packs_a_day >= 55 }

// How many packs riders usually take here in the `hours` from now.
pub fn Site.usual_demand(self, now: Minute, hours: Size) -> F64 {
  F64(@packs_a_day) * day.share_of_riding(now, hours)
}

// The site that's `steps` further on in the list, which wraps round.
pub fn Site.beside(self, steps: Int) -> Site {
  Site.all[(Int(self) + steps).floor_mod(Site.all.size)]
}

// Every site but this one, from the next in the list.
pub fn Site.others(self) -> List<Site> {
  claim every site: Site { result.has(site) == (site != self) }

  List.filled_by(Site.all.size - 1, i => @beside(i + 1))
}
