import ./wander { cells_in }

// The cells are numbered 0 . 1 above 2 3 4.
test "distances go around gaps, and each flood forgets the last" {
  floor = Floor(cells_in("#.#\n###"))
  var flood = Flood(floor)
  expect flood.spread(floor, [true; 5], 0, (_, _) => false) is none
  expect flood.distance_to(1) == 4

  expect flood.spread(floor, [true; 5], 1, (cell, _) => cell is 0 | 4) == 4
  expect flood.distance_to(4) == 1 and flood.distance_to(0) is none
}

test "a flood stays inside" {
  floor = Floor(cells_in("###"))
  var flood = Flood(floor)
  expect flood.spread(floor, [true, false, true], 0, (cell, _) => cell == 2) is none
}
