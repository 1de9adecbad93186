// The console's state. Two cities run side by side with the same riders, and get the same commands.
// The page shows the planner's, and uses the one with ordinary cabinets as a yardstick.
import widgets/toasts
import ./city/city { City }
import ./city/command { Command }
import ./city/sites { Site }
import ./rules/census
import ./rules/custody { PackId }
import ./rules/pack { Batch }
import ./rules/policy { Policy }

const seed = 2
const opening_minute = 16 * 60 + 30

// The morning is played out when the page is built, so that it opens just before the rush.
const planned_opening = opening(:planned)
const ordinary_opening = opening(:ordinary)

fn opening(policy: Policy) -> City {
  var opened = City(policy, seed)
  opened.run(opening_minute)
  opened
}

pub table Speed | minutes_a_second: Int {
  slow          | 1
  normal        | 3
  fast          | 15
}

pub var planned = planned_opening
pub var ordinary = ordinary_opening
pub var is_playing = true
pub var speed = Speed.normal
pub var selected = Site.hubin
pub var followed: PackId? = none

// How far the picture is through the latest minute, so that vehicles glide between steps.
pub var fraction = 0.0

// The coming minute's orders for each cabinet.
pub live plans = @planned.plans()

pub fn toggle_playing() { @is_playing = not @is_playing }

pub fn set_speed(chosen: Speed) { @speed = chosen }

pub fn select(site: Site) { @selected = site }

// Following a pack that's in a cabinet opens that cabinet too.
pub fn follow(pack: PackId?) {
  @followed = pack
  if pack is some(id) and @planned.fleet.place(id) is :slot(cabinet, _) {
    @selected = Site.all[cabinet]
  }
}

spec fn after_command(before: City, command: Command) -> City {
  var after = before
  command.apply(edit after)
  after
}

pub fn give(command: Command) {
  // Both cities get every command, so that the comparison is fair.
  claim identical(@planned, after_command(old @planned, command))
  claim identical(@ordinary, after_command(old @ordinary, command))

  command.apply(edit @planned)
  command.apply(edit @ordinary)
}

pub fn toggle_power(site: Site) {
  give(:set_cut(site, not @planned.cabinets[site.cabinet()].is_cut_by_hand))
}

pub fn advance(minutes: Size) {
  under_way = Batch.all.filter(batch => @planned.fleet.is_recalled(batch) and not is_back(batch))
  @planned.run(minutes)
  @ordinary.run(minutes)
  for batch in under_way {
    if is_back(batch) {
      toasts.show("Every pack of batch {batch.letter} is back.", kind: :success)
    }
  }
}

fn is_back(batch: Batch) -> Bool { census.of_batch(@planned.fleet, batch).is_all_in_vans() }

pub fn start_over() {
  @planned = planned_opening
  @ordinary = ordinary_opening
  @followed = none
}

task play {
  run while @is_playing

  var last_frame = await Window.next_frame()
  loop {
    now = await Window.next_frame()

    // A hidden tab gets no frames, so a long gap counts as a short one.
    seconds = min(now - last_frame, 250.0) / 1000.0
    last_frame = now
    @fraction += seconds * F64(@speed.minutes_a_second)
    while @fraction >= 1.0 {
      @fraction -= 1.0
      advance(1)
    }
  }
}
