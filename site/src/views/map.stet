// The city from above, with its riders, vans and cabinets.
import extra/zoomable { Zoomable }
import ../city/rider { Rider }
import ../city/sites { Site }
import ../city/streets { Point }
import ../city/van { Van }
import ../console
import ../rules/custody { PackId }
import ../rules/fleet { Fleet }
import ./scenery { Scenery }
import ./words

const frame = "0 10 1000 710"
const hub_radius = 30.0

table Look | label: Str {
  riding   | "Riding"
  low      | "Going to swap"
  flat     | "Pushing, flat"
  recalled | "Has a recalled pack"
  parked   | "Parked"
}

fn look_of(rider: Rider, fleet: Fleet) -> Look {
  if rider.has_recalled_pack(fleet) { return :recalled }
  if rider.errand == :parked { return :parked }
  if rider.is_flat(fleet) { return :flat }
  if rider.site() is none { :riding } else { :low }
}

pub view CityMap() {
  <Zoomable label="Map of Hangzhou" most={4.0}>
    // The traffic has a layer of its own, so that a frame doesn't have to repaint the rest. The
    // cabinets come last, so that nothing can hide their labels.
    <div class="map">
      <svg viewBox={frame} aria-hidden="true"><Scenery/></svg>
      <svg class="traffic" viewBox={frame} aria-hidden="true">
        <Riders/>
        <Vans/>
        if console.followed is some(id) { <Beacon id={id}/> }
      </svg>
      <svg viewBox={frame} role="group" aria-label="Cabinets">
        for site in Site.all { <CabinetMarker site={site}/> }
      </svg>
    </div>
  </Zoomable>
  <ul class="legend" aria-label="Key to the map">
    for look in Look.all {
      <li><i class="swatch round look-{look.name}"></i>{look.label}</li>
    }
    <li><i class="swatch van-swatch"></i>"Service van"</li>
  </ul>
}

// Each rider keeps a little to one side, so that those at the same spot can be told apart.
fn rider_point(rider: Rider, fraction: F64) -> Point {
  point = rider.position(fraction)
  Point { x: point.x + F64(rider.id * 7 % 13 - 6), y: point.y + F64(rider.id * 5 % 11 - 5) }
}

view Riders() {
  live looks = console.planned.riders.map(rider => look_of(rider, console.planned.fleet))

  for rider in console.planned.riders key rider.id {
    head = rider_point(rider, console.fraction)
    tail = rider_point(rider, console.fraction - 0.7)
    <g class="rider look-{@looks[rider.id].name}">
      <line x1={tail.x} y1={tail.y} x2={head.x} y2={head.y}/>
      <circle cx={head.x} cy={head.y} r="3.6"/>
    </g>
  }
}

// A van is drawn north of where it is, so that it stops clear of a cabinet and its labels.
fn van_point(van: Van, fraction: F64) -> Point {
  point = van.position(fraction)
  Point { x: point.x, y: point.y - 49.0 }
}

view Vans() {
  for van in console.planned.vans key van.id {
    point = van_point(van, console.fraction)
    <g class="van" transform="translate({point.x} {point.y})">
      <path d="M -16 -10 h 21 l 7 7 l 4 1 v 10 h -32 z"/>
      <circle cx="-8" cy="9" r="3.5"/>
      <circle cx="9" cy="9" r="3.5"/>
      <text x="-4" y="4">"{van.id + 1}"</text>
    </g>
  }
}

// A ring round whatever holds the followed pack. If that's under a cabinet, as a waiting rider is,
// the cabinet gets the ring.
view Beacon(id: PackId) {
  live place = console.planned.fleet.place(id)
  live point = match @place {
    :slot(cabinet, _) => streets.point_of(Site.all[cabinet].junction())
    :scooter(scooter, _) => rider_point(console.planned.riders[scooter], console.fraction)
    :van(van, _) => van_point(console.planned.vans[van], console.fraction)
  }

  live cabinet = Site.all
    .map(site => streets.point_of(site.junction()))
    .first_where(center => center.distance_to(@point) < hub_radius)

  if @cabinet is some(center) {
    <g class="beacon at-cabinet" transform="translate({center.x} {center.y})">
      <circle r="33"/>
      <text y="54">{words.serial(id)}</text>
    </g>
  } else {
    radius = if @place is :van(_, _) { 23 } else { 13 }
    <g class="beacon" transform="translate({@point.x} {@point.y})">
      <circle r={radius}/>
      <text y={-radius - 9}>{words.serial(id)}</text>
    </g>
  }
}

// A ring with a segment for each slot, round the number of packs that are ready.
view CabinetMarker(site: Site) {
  live ready = console.planned.ready_at(site).size
  live is_dark = not console.planned.has_power(site)

  <g
    class="marker"
    class.dark-site={@is_dark}
    class.sold-out={@ready == 0}
    transform="translate({site.x} {site.y})"
    role="button"
    tabindex="0"
    aria-label={site.title}
    aria-pressed={console.selected == site}
    on.click={console.select(site)}
    on.keydown.enter={console.select(site)}
    on.keydown.space.prevent={console.select(site)}
  >
    <circle class="halo" r="37"/>
    <circle class="hub" r={hub_radius}/>
    for number, order in console.plans[site.cabinet()] key number {
      <path
        class="segment duty-{order.duty.name}"
        d="M 1.3 -24 A 24 24 0 0 1 10.9 -21.4"
        transform="rotate({number * 30})"
      />
    }
    <text class="count" y="7">"{@ready}"</text>
    <Labels site={site} is_dark={@is_dark}/>
  </g>
}

type Side = left | right

// Which side of its ring has room for a cabinet's labels, and how far down they're moved.
table label_spot(site: Site) -> (Side, Int) {
  :hubin or :huanglong => (:left, 0)
  :hefang              => (:left, 18)
  else                 => (:right, 0)
}

// The labels stay together against the ring, so that they can't be taken for a neighbor's.
view Labels(site: Site, is_dark: Bool) {
  live waiting = console.planned.waiting_at(site)

  (side, drop) = label_spot(site)

  <g class="labels {side.name}">
    <text class="site-name" y={drop - 11}>{site.title}</text>
    if is_dark { <text class="no-power" y={drop + 7}>"No power"</text> }
    if @waiting > 0 {
      x = if side == :left { -40 } else { 40 }
      y = drop + if is_dark { 22 } else { 6 }
      <g class="queue" transform="translate({x} {y})">
        <rect x="-40" y="-10" width="80" height="20" rx="10"/>
        <text y="5">"{@waiting} waiting"</text>
      </g>
    }
  </g>
}
