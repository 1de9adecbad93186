test "a vehicle gets from any junction to any other in just the distance between them" {
  for from in 0..junction_count {
    for to in 0..junction_count {
      if from == to { continue }
      var vehicle = Vehicle(from)
      vehicle.drive(to, distance(from, to) - 1)
      expect not vehicle.is_at(to) and vehicle.distance_to(to) == 1
      vehicle.drive(to, 500)
      expect vehicle.is_at(to)
    }
  }
}

test "a vehicle is drawn part of the way along its block" {
  var vehicle = Vehicle(junction_at(380, 255))
  vehicle.drive(junction_at(510, 255), 65)
  expect vehicle.position() == Point { x: 445.0, y: 255.0 }
}

test "the way across the lake goes round it" {
  expect distance(junction_at(80, 400), junction_at(378, 355)) == 125 + 145 + 145 + 100
}
