// A sketch of central Hangzhou's streets, and the shortest ways along them. Distances are in the
// map's units, of about 12 meters each.

pub data Point { x: F64, y: F64 }

pub fn Point.toward(self, other: Point, fraction: F64) -> Point {
  Point { x: @x + (other.x - @x) * fraction, y: @y + (other.y - @y) * fraction }
}

pub fn Point.distance_to(self, other: Point) -> F64 { (other.x - @x).hypot(other.y - @y) }

// Streets meet wherever they share a corner.
pub const streets: List<List<(Int, Int)>> = [
  // These run from west to east.
  [(110, 80), (250, 70), (380, 65), (510, 70), (640, 70), (780, 70), (910, 80)],
  [(95, 170), (240, 165), (380, 160), (510, 160), (640, 162), (780, 165), (905, 175)],
  [(90, 275), (235, 262), (380, 255), (510, 255), (640, 258), (770, 262), (870, 262)],
  [(378, 355), (505, 355), (630, 358), (745, 360)],
  [(372, 455), (495, 455), (615, 455)],
  // These run from north to south, and the first goes round the lake.
  [(110, 80), (95, 170), (90, 275), (80, 400), (130, 520), (250, 552), (365, 550), (480, 555)],
  [(250, 70), (240, 165), (235, 262)],
  [(380, 65), (380, 160), (380, 255), (378, 355), (372, 455), (365, 550), (345, 635)],
  [(510, 70), (510, 160), (510, 255), (505, 355), (495, 455), (480, 555)],
  [(640, 70), (640, 162), (640, 258), (630, 358), (615, 455)],
  [(780, 70), (780, 165), (770, 262), (745, 360)],
  // These follow the north bank and the south bank.
  [(345, 635), (480, 555), (615, 455), (745, 360), (870, 262), (905, 175), (910, 80)],
  [(575, 665), (705, 572), (838, 475), (935, 402)],
  [(705, 572), (765, 655), (895, 560), (838, 475)],
  [(575, 665), (670, 690), (765, 655)],
  // These are the bridges.
  [(480, 555), (575, 665)],
  [(615, 455), (705, 572)],
  [(745, 360), (838, 475)],
]

pub type Junction = Size

const corners: List<(Int, Int)> = distinct_corners()
pub const junction_count = corners.size

// `distances[a][b]` is the length of the shortest way between two junctions.
const distances: List<List<Int>> = shortest_distances()

const neighbors: List<List<Junction>> =
  List.filled_by(corners.size, junction => neighbors_of(junction))

pub fn junction_at(x: Int, y: Int) -> Junction {
  corners.find((x, y)) else panic("no street has that corner")
}

pub fn point_of(junction: Junction) -> Point {
  (x, y) = corners[junction]
  Point { x: F64(x), y: F64(y) }
}

pub fn distance(from: Junction, to: Junction) -> Int { distances[from][to] }

fn distinct_corners() -> List<(Int, Int)> {
  var found = List<(Int, Int)>()
  for street in streets {
    for corner in street {
      if not found.has(corner) { found.push(corner) }
    }
  }

  found
}

fn neighbors_of(junction: Junction) -> List<Junction> {
  var found = List<Junction>()
  for street in streets {
    at = street.find(corners[junction]) else continue
    if at > 0 { found.push(junction_at(street[at - 1].0, street[at - 1].1)) }
    if street.get(at + 1) is some((x, y)) { found.push(junction_at(x, y)) }
  }

  found
}

fn block_length(from: Junction, to: Junction) -> Int {
  point_of(from).distance_to(point_of(to)).to_int_clamped(0, 10_000)
}

// This is the Floyd-Warshall algorithm. It runs when the page is built.
fn shortest_distances() -> List<List<Int>> {
  unreachable = 1_000_000
  var known = List.filled(corners.size, List.filled(corners.size, unreachable))
  for from in 0..corners.size {
    known[from][from] = 0
    for to in neighbors[from] { known[from][to] = block_length(from, to) }
  }

  for via in 0..corners.size {
    for from in 0..corners.size {
      for to in 0..corners.size {
        known[from][to] = min(known[from][to], known[from][via] + known[via][to])
      }
    }
  }

  known
}

// A vehicle has `remaining` units to go on the block from `behind` to `ahead`. It only turns at
// junctions.
pub type Vehicle { behind: Junction, ahead: Junction, remaining: Size = 0 }

pub fn Vehicle.new(junction: Junction) -> Vehicle { Vehicle { behind: junction, ahead: junction } }

pub fn Vehicle.is_at(self, junction: Junction) -> Bool { @ahead == junction and @remaining == 0 }

pub fn Vehicle.distance_to(self, goal: Junction) -> Int { @remaining + distance(@ahead, goal) }

pub fn Vehicle.position(self) -> Point {
  if @remaining == 0 { return point_of(@ahead) }
  point_of(@ahead).toward(point_of(@behind), F64(@remaining) / F64(distance(@behind, @ahead)))
}

// Goes up to `reach` units along the shortest way to `goal`.
pub fn Vehicle.drive(edit self, goal: Junction, reach: Size) {
  var left = reach
  while left > 0 and not @is_at(goal) {
    if @remaining == 0 {
      @behind = @ahead
      @ahead = next_junction(@behind, goal)
      @remaining = distance(@behind, @ahead)
    }

    stretch = min(left, @remaining)
    @remaining -= stretch
    left -= stretch
  }
}

fn next_junction(from: Junction, goal: Junction) -> Junction {
  neighbors[from].min_by(next => distance(from, next) + distance(next, goal))
    else panic("every junction is on a street")
}
