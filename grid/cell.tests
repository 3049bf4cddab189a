import ../wander { rectangle }

test "neighbors share a side, and not just a corner" {
  middle = Cell(1, 1)
  expect rectangle(3, 3).filter(cell => cell.is_beside(middle))
    == [Cell(1, 0), Cell(0, 1), Cell(2, 1), Cell(1, 2)]
}

test "the grid doesn't wrap around" {
  expect not Cell(Int.max_value(), 0).is_beside(Cell(Int.min_value(), 0))
  expect Cell(Int.max_value(), 0).is_beside(Cell(Int.max_value() - 1, 0))
}

expect "{Cell(2, -1)}" == "(2, -1)"
