import ./pack { Pack }
import ./samples { cabinet_of, sample }

// A full cabinet whose first slots hold `first`, and a van whose spares have ids from 15.
fn stop_with(first: [Pack], spares: [Pack]) -> Fleet {
  var fleet = cabinet_of(List.filled_by(slots_a_cabinet, i => first.get(i) else sample(90)))
  for rack, spare in spares { fleet.add(spare, :van(0, rack)) }
  fleet
}

test "the crew collects every recalled pack, and replaces those that it has spares for" {
  recalled = sample(50, is_recalled: true)
  var fleet = stop_with([recalled, recalled], [recalled, sample(60)])
  expect jobs_at(fleet, 0, 0) == 2
  expect visit(edit fleet, 0, 0, none) == Work { collected: 2, stocked: 1 }
  expect fleet.at(:slot(0, 0)) == 16 and fleet.at(:slot(0, 1)) is none
  expect cargo(fleet, 0) == [15, 0, 1] and jobs_at(fleet, 0, 0) == 0

  fleet.set_recalled(:a, false)
  expect visit(edit fleet, 0, 0, none) == Work { stocked: 1 }
  expect fleet.at(:slot(0, 1)) is not none
}

test "a van that's full of recalled packs leaves the rest locked in their slots" {
  recalled = sample(50, is_recalled: true)
  var fleet = stop_with([recalled], List.filled(racks_a_van, recalled))
  expect jobs_at(fleet, 0, 0) == 0 and visit(edit fleet, 0, 0, none) == Work {}
}

test "a low worn pack is taken from a busy cabinet, and left at a quiet one" {
  first = [sample(95, cycles: 800), sample(30, cycles: 100), sample(30, cycles: 700)]
  var fleet = stop_with(first, [sample(60, cycles: 650), sample(60, cycles: 300)])
  expect visit(edit fleet, 0, 0, none) == Work {}
  expect visit(edit fleet, 0, 0, :take_worn) == Work { rotated: :take_worn }
  expect fleet.at(:slot(0, 2)) == 16 and cargo(fleet, 0) == [15, 2]

  // The worn pack that's left is charged, so it stays.
  expect visit(edit fleet, 0, 0, :take_worn) == Work {}
  expect visit(edit fleet, 0, 0, :leave_worn) == Work { rotated: :leave_worn }
  expect fleet.at(:slot(0, 1)) == 2 and cargo(fleet, 0) == [15, 1]
}
