import ../wander { rectangle }

fn trail_through(floor: Floor, cells: [Int]) -> Trail {
  var trail = Trail(floor)
  for cell in cells { trail.step_to(cell) }
  trail
}

// The cells of a 3 by 2 rectangle are numbered 0 1 2 above 3 4 5.
test "joining the tip to an earlier cell reverses the loose portion" {
  floor = Floor(rectangle(3, 2))
  var trail = trail_through(floor, [0, 1, 2, 5, 4])
  trail.reverse(2, 5)
  expect trail.order == [0, 1, 4, 5, 2]
  expect trail.tip() == 2 and trail.place_of(4) == 2
}

test "a cell that was stepped back from is free again" {
  floor = Floor(rectangle(3, 2))
  var trail = trail_through(floor, [0, 1, 2])
  trail.step_back()
  expect trail.has(1) and not trail.has(2)
  expect trail.path().cells == [Cell(0, 0), Cell(1, 0)]
}

// The cells of a 4 by 3 rectangle are numbered 0 to 3, 4 to 7 and 8 to 11.
test "an exchange moves a loop to another part of the trail" {
  floor = Floor(rectangle(4, 3))
  var trail = trail_through(floor, [0, 1, 5, 6, 2, 3, 7, 11, 10, 9, 8, 4])
  trail.exchange(2, 3, 4, 9)
  expect trail.order == [0, 1, 2, 3, 7, 11, 10, 6, 5, 9, 8, 4]
  expect trail.place_of(5) == 8
}
