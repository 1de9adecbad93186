// How a simulated rider spends a minute. Riders only read the fleet, and the city changes it for
// them.
import random
import ../rules/custody { ScooterId }
import ../rules/fleet { Fleet }
import ../rules/pack { Watts }
import ./day { Minute }
import ./sites { Site }
import ./streets { Junction, Point, Vehicle }

pub const patience_minutes = 10

// These are map units a minute. A scooter does 18 km/h, and is pushed when it's flat.
const riding_speed = 25
const pushing_speed = 7

// Riders see a recall notice after this long on average, which is why a batch comes back gradually.
const minutes_to_notice = 45

const surnames: List<Text> = [
  "Wang", "Li", "Zhang", "Liu", "Chen", "Yang", "Huang", "Zhao", "Wu", "Zhou", "Xu", "Sun", "Ma",
]

const given_names: List<Text> = [
  "Wei", "Fang", "Lei", "Jing", "Tao", "Min", "Jun", "Yan", "Hao", "Ting", "Bo",
]

// The two lists' lengths share no factor, so the first 143 names are all different.
pub fn name_of(id: ScooterId) -> Text {
  "{surnames[id % surnames.size]} {given_names[id % given_names.size]}"
}

pub type Errand = parked | riding(goal: Junction) | seeking(Site) | waiting(Site, minutes: Size)

pub type Rider {
  pub readonly id: ScooterId,
  pub readonly errand: Errand = :parked,
  vehicle: Vehicle,
  last_position: Point,
  swaps_below_percent: Int,
  luck: random.Rng,
}
  // Nobody waits for a cabinet from somewhere else.
  claim if @errand is :waiting(site, _) { @vehicle.is_at(site.junction()) }

pub fn Rider.new(id: ScooterId, seed: Int) -> Rider {
  var luck = random.stream(seed, id)
  vehicle = Vehicle(luck.below(streets.junction_count))
  swaps_below_percent = luck.between(18, 30)
  Rider { id, vehicle, last_position: vehicle.position(), swaps_below_percent, luck }
}

// Where the rider is drawn, this far through the latest minute.
pub fn Rider.position(self, fraction: F64) -> Point {
  @last_position.toward(@vehicle.position(), fraction)
}

// The cabinet that the rider is at, or is going to.
pub fn Rider.site(self) -> Site? {
  match @errand {
    :seeking(site) | :waiting(site, _) => site
    :parked | :riding(_) => none
  }
}

pub spec fn Rider.waiting_site(self) -> Site? {
  if @errand is :waiting(site, _) { site } else { none }
}

// A scooter goes only as far as its lowest pack allows.
pub fn Rider.percent(self, fleet: Fleet) -> Int {
  fleet.packs_on(@id).map(id => Int(fleet.packs[id].percent())).min() else 0
}

pub fn Rider.is_flat(self, fleet: Fleet) -> Bool {
  fleet.packs_on(@id).any(id => fleet.packs[id].charge == 0)
}

pub fn Rider.has_recalled_pack(self, fleet: Fleet) -> Bool {
  fleet.packs_on(@id).any(id => fleet.packs[id].is_recalled)
}

// Shifts come from the clock alone, so both of the page's cities have the same riders out.
pub fn Rider.is_on_shift(self, now: Minute) -> Bool {
  shift = (now + @id * 7) / 180
  (@id * 37 + shift * 29) % 100 < day.percent_riding(now)
}

// Whether the rider sets off to swap in this minute. Asking uses up luck, so ask just once.
pub fn Rider.decides_to_swap(edit self, fleet: Fleet, now: Minute) -> Bool {
  if @site() is not none { return false }
  heeds_recall = @has_recalled_pack(fleet) and @luck.below(minutes_to_notice) == 0
  is_overheating = fleet.packs_on(@id).any(id => fleet.packs[id].is_overheated())
  heeds_recall or is_overheating or (@is_on_shift(now) and @percent(fleet) < @swaps_below_percent)
}

pub fn Rider.set_off(edit self, goal: Site) { @errand = :seeking(goal) }

// Returns the watts that the minute's riding drew from each pack.
pub fn Rider.spend_minute(edit self, fleet: Fleet, now: Minute) -> Watts {
  @last_position = @vehicle.position()
  if @site() is none { @errand = @next_errand(now) }
  match @errand {
    :parked => 0
    :riding(goal) => @drive(goal, fleet)
    :seeking(site) => {
      watts = @drive(site.junction(), fleet)
      if @vehicle.is_at(site.junction()) { @errand = :waiting(site, 0) }
      watts
    }
    :waiting(site, minutes) => {
      @errand = :waiting(site, minutes + 1)
      0
    }
  }
}

fn Rider.next_errand(edit self, now: Minute) -> Errand {
  if @errand is :riding(goal) and not @vehicle.is_at(goal) { return :riding(goal) }
  if @is_on_shift(now) { :riding(@luck.below(streets.junction_count)) } else { :parked }
}

fn Rider.drive(edit self, goal: Junction, fleet: Fleet) -> Watts {
  proved require @errand is not :waiting(_, _)

  is_flat = @is_flat(fleet)
  @vehicle.drive(goal, if is_flat { pushing_speed } else { riding_speed })
  if is_flat { 0 } else if fleet.needs_pair(@id) { 360 } else { 430 }
}

pub spec fn Rider.distance_to(self, site: Site) -> Int { @vehicle.distance_to(site.junction()) }

pub fn Rider.nearest(self, choices: [Site]) -> Site {
  claim choices.has(result) and every site in choices { @distance_to(result) <= @distance_to(site) }

  choices.min_by(site => @vehicle.distance_to(site.junction()))
    else panic("there's no site to choose")
}

pub fn Rider.pick_at_random(edit self, choices: [Site]) -> Site {
  claim choices.has(result)

  choices[@luck.below(choices.size)]
}

pub fn Rider.park(edit self) { @errand = :parked }

pub fn Rider.ride_off(edit self) { @errand = :riding(@luck.below(streets.junction_count)) }
