import ../wander { cells_in }

// The cells are numbered 0 1 2 3 above 4 5.
const pan = "####\n##"

test "only three separate places that each need an end of the route are enough" {
  floor = Floor(cells_in(pan))
  expect needs_three_ends(floor, [[0, 4, 5], [3]], 2, none)
  expect not needs_three_ends(floor, [[0, 4, 5], [3]], none, none)
  expect not needs_three_ends(floor, [[0, 4, 5], [3]], 0, none)

  // The corner has two ways in.
  expect not needs_three_ends(floor, [[4], [3]], 2, none)
}

test "a part is one stretch only if the rest of the floor lies behind its doorways" {
  floor = Floor(cells_in(pan))
  expect is_one_stretch(floor, [1, 2], 1, 2, [0, 4, 5], none, none)
  expect is_one_stretch(floor, [0, 1, 4, 5], 0, 1, [], 0, none)
  expect not is_one_stretch(floor, [0, 1, 4, 5], 0, 1, [], none, none)
  expect not is_one_stretch(floor, [0, 1, 5], 0, 1, [4], none, none)

  // A route can pass through this cell from one side to the other, and not begin there.
  expect not is_one_stretch(floor, [2], none, 2, [], none, none)
}

test "dead ends that the given ends leave have to be separate, and have one way in each" {
  // The cells are numbered 0 1 2 above 3 4 5.
  floor = Floor(cells_in("###\n###"))
  expect are_dead_ends_left(floor, [[0], [2]], 1, none)
  expect are_dead_ends_left(floor, [[0, 3], [2]], none, 1)
  expect not are_dead_ends_left(floor, [[0], [2]], none, none)
  expect not are_dead_ends_left(floor, [[0], [0, 3]], 1, none)
  expect not are_dead_ends_left(floor, [[0], [2], [4]], 1, none)

  // A given end is no part of what's left.
  expect not are_dead_ends_left(floor, [[0], [2]], 1, 2)
}
