// A service van's round of the cabinets.
import ../rules/custody { VanId }
import ../rules/fleet { Fleet }
import ../rules/service
import ./sites { Site }
import ./streets { Point, Vehicle }

const speed = 28
const minutes_a_stop = 12

pub type Van {
  pub readonly id: VanId,
  pub readonly goal: Site,
  vehicle: Vehicle,
  last_position: Point,
  minutes_stopped: Size = 0,
}

pub fn Van.new(id: VanId, start: Site) -> Van {
  vehicle = Vehicle(start.junction())
  Van { id, goal: start, vehicle, last_position: vehicle.position() }
}

// Where the van is drawn, this far through the latest minute.
pub fn Van.position(self, fraction: F64) -> Point {
  @last_position.toward(@vehicle.position(), fraction)
}

// Returns true when the crew has spent long enough at its goal to finish there.
pub fn Van.spend_minute(edit self) -> Bool {
  @last_position = @vehicle.position()
  if @vehicle.is_at(@goal.junction()) { @minutes_stopped += 1 }
  @vehicle.drive(@goal.junction(), speed)
  @minutes_stopped >= minutes_a_stop
}

// The van makes for the cabinet with the most jobs that no van is going to. If there are none, it
// goes on with its round.
pub fn Van.move_on(edit self, fleet: Fleet, taken: [Site]) {
  round = List.filled_by(Site.all.size, i => @goal.beside(i + 1))
  free = round.filter(site => not taken.has(site))
  @goal = free.min_by(site => -service.jobs_at(fleet, site.cabinet(), @id)) else @goal
  @minutes_stopped = 0
}
