import random
import ../grid/cell { Cell }
import ../wander { cells_in }

// Checks the request as `grow` does, and returns each part's entry, cells and exit.
fn layout(picture: Str, start: Cell?, end: Cell?) -> List<(Int?, List<Int>, Int?)> {
  var rng = random.new(0)
  floor = Floor(cells_in(picture))
  floor.check_connected()
  entry = start.map(cell => floor.number_of(cell))
  exit = end.map(cell => floor.number_of(cell))
  parts_in_order(floor, entry, exit, edit rng)
    .map(part => (part.entry, part.cells.sorted(), part.exit))
}

// The cells are numbered 0 1 2 3 above 4 5.
const pan = "####\n##"

test "parts are put in order from the start to the end" {
  expect layout(pan, Cell(0, 0), none) == [(0, [0, 1, 4, 5], 1), (1, [1, 2], 2), (2, [2, 3], none)]
  expect layout(pan, none, Cell(0, 0)) == [(none, [2, 3], 2), (2, [1, 2], 1), (1, [0, 1, 4, 5], 0)]
}

test "a floor with no doorways is one part" {
  expect layout("##\n##", none, Cell(1, 0)) == [(none, [0, 1, 2, 3], 1)]
  expect layout("#", none, none) == [(none, [0], none)]
}

test "an end at a doorway or in a corridor leaves two dead ends to the other" {
  expect layout(pan, Cell(each(1, 2), 0), none) fails Refusal.dead_ends([Cell(0, 0), Cell(3, 0)])
}

test "both ends can't be in the same dead end" {
  expect layout(pan, Cell(0, 0), Cell(0, 1)) fails Refusal.dead_ends([Cell(3, 0)])
}
