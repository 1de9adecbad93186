// The two ways to run a cabinet that the page compares.
import ./pack { Pack }

// An ordinary cabinet shares its power evenly and hands out its fullest pack.
pub type Policy = planned | ordinary

// The planner will pass over a percent of charge to reach a pack with this many fewer cycles.
const cycles_a_percent = 20

// The pack with the lowest rank is the next to be charged or handed out.
pub fn Policy.rank(self, pack: Pack) -> Int {
  missing = 100 - pack.percent()
  match self {
    :planned => missing * cycles_a_percent + pack.cycles()
    :ordinary => missing
  }
}
