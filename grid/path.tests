fn hook() -> Path {
  Path([Cell(0, 0), Cell(1, 0), Cell(2, 0), Cell(2, 1), Cell(1, 1)])
}

test "a turn is a change of direction, and the ends have none" {
  expect Path([Cell(0, 0)]).turns == 0
  expect Path([Cell(0, 0), Cell(1, 0), Cell(2, 0)]).turns == 0
  expect hook().turns == 2 and hook().start() == Cell(0, 0) and hook().end() == Cell(1, 1)
}

test "each piece of a cut path counts its own turns" {
  pieces = hook().cut([1, 4])
  expect pieces.map(piece => (piece.start(), piece.end(), piece.turns))
    == [(Cell(0, 0), Cell(0, 0), 0), (Cell(1, 0), Cell(1, 1), 2)]

  expect hook().cut([3, 2]).map(piece => piece.turns) == [0, 0]
  expect hook().cut([5]) == [hook()]
}

test "lengths that would lose a cell or invent one are refused" {
  expect hook().cut([]) fails :wrong_total(5)
  expect hook().cut([2, 2]) fails :wrong_total(5)
  expect hook().cut([3, 3]) fails :wrong_total(5)
  expect hook().cut([1, Int.max_value(), Int.max_value(), 6]) fails :wrong_total(5)
  expect hook().cut([5, 0]) fails :too_short(1)
  expect hook().cut([-1, 6]) fails :too_short(0)
}

expect "{BadLengths.too_short(2)}" == "the length at index 2 is less than 1"
expect "{BadLengths.wrong_total(5)}" == "the lengths have to add up to 5"
