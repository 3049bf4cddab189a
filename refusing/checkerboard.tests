import ../wander { rectangle }

test "a board without two opposite corners is refused" {
  board = rectangle(8, 8).filter(cell => cell != Cell(0, 0) and cell != Cell(7, 7))
  expect check(board, none, none) fails Refusal.checkerboard(ColorCounts {
    dark: 30,
    light: 32,
    start: none,
    end: none,
  })
}

test "with an even count, the ends differ in color" {
  check(rectangle(4, 4), Cell(0, 0), Cell(3, 0))
  check(rectangle(4, 4), none, Cell(3, 3))
  expect check(rectangle(4, 4), Cell(0, 0), Cell(3, 3)) fails :checkerboard(_)
}

test "with an odd count, both ends have the commoner color" {
  check(rectangle(3, 3), Cell(0, 0), Cell(1, 1))
  expect check(rectangle(3, 3), Cell(1, 0), none) fails :checkerboard(_)
  expect check(rectangle(3, 3), none, Cell(1, 0)) fails :checkerboard(_)
}

test "colors go on alternating below zero" {
  check([Cell(-2, 0), Cell(-1, 0), Cell(0, 0), Cell(1, 0)], Cell(-2, 0), Cell(1, 0))
}
