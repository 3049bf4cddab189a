import ./floor { Floor }
import ./wander { cells_in }

// The cells are numbered 0 . 1 above 2 3 4.
test "distances go around gaps, and each flood forgets the last" {
  floor = Floor(cells_in("#.#\n###"))
  var flood = Flood(floor.size())
  expect flood.spread(floor.ways(), 0, (_, _, _) => true, (_, _) => false) is none
  expect flood.distance_to(1) == 4

  expect flood.spread(floor.ways(), 1, (_, _, _) => true, (cell, _) => cell is 0 | 4) == 4
  expect flood.distance_to(4) == 1 and flood.distance_to(0) is none
}

test "a flood stays inside" {
  floor = Floor(cells_in("###"))
  var flood = Flood(floor.size())
  expect flood.spread(floor.ways(), 0, (_, to, _) => to != 1, (cell, _) => cell == 2) is none
}

test "whether a way is open may depend on where it's from, and on how far that is" {
  floor = Floor(cells_in("####"))
  var flood = Flood(floor.size())
  _ = flood.spread(
    floor.ways(),
    1,
    (from, _, distance) => from == 1 and distance == 0,
    (_, _) => false,
  )
  expect flood.reached == [1, 0, 2]
}
