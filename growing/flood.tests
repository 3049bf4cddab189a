import ../grid/floor { Floor }
import ../wander { cells_in }

fn list_neighbors(floor: Floor, cell: Int, edit beside: List<Int>) {
  for neighbor in floor.neighbors(cell) { beside.push(neighbor) }
}

// The cells are numbered 0 . 1 above 2 3 4.
test "distances go around gaps, and each flood forgets the last" {
  floor = Floor(cells_in("#.#\n###"))
  var flood = Flood(floor.size())
  expect flood.spread(
    0,
    (cell, _, edit beside) => list_neighbors(floor, cell, edit beside),
    (_, _) => false,
  ) is none
  expect flood.distance_to(1) == 4 and flood.walk_back_from(1) == [1, 4, 3, 2, 0]

  expect flood.spread(
    1,
    (cell, _, edit beside) => list_neighbors(floor, cell, edit beside),
    (cell, _) => cell is 0 | 4,
  ) == 4
  expect flood.distance_to(4) == 1 and flood.distance_to(0) is none
  expect flood.walk_back_from(4) == [4, 1]
}

test "a flood goes only to the nodes that are listed, which may depend on the distance" {
  var flood = Flood(9)
  found = flood.spread(
    0,
    (node, distance, edit beside) => if distance < 3 { beside.push(node + distance + 1) },
    (node, _) => node == 2,
  )
  expect found is none and flood.reached == [0, 1, 3, 6]
}
