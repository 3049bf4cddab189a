test "a turn is a change of direction, and the ends have none" {
  expect Path([Cell(0, 0)]).turns == 0
  expect Path([Cell(0, 0), Cell(1, 0), Cell(2, 0)]).turns == 0

  hook = Path([Cell(0, 0), Cell(1, 0), Cell(2, 0), Cell(2, 1), Cell(1, 1)])
  expect hook.turns == 2 and hook.start() == Cell(0, 0) and hook.end() == Cell(1, 1)
}
