import ../rules/samples { sample }

// The van has no spares, so its only jobs are these recalled packs.
fn recalled_at(sites: [Site]) -> Fleet {
  var fleet = Fleet()
  for number, site in sites {
    fleet.add(sample(50, is_recalled: true), :slot(site.cabinet(), number))
  }

  fleet
}

fn goal_after_wulin(fleet: Fleet, taken: [Site]) -> Site {
  var van = Van(0, :wulin)
  van.move_on(fleet, taken)
  van.goal
}

test "a van makes for the most recalled packs that no other van is going to" {
  fleet = recalled_at([:hefang, :station, :station])
  expect goal_after_wulin(fleet, [:wulin]) == :station
  expect goal_after_wulin(fleet, [:wulin, :station]) == :hefang
}

test "a van with no jobs goes on with its round" {
  expect goal_after_wulin(Fleet(), [:wulin]) == :hubin
  expect goal_after_wulin(Fleet(), [:wulin, :hubin]) == :hefang
}
