import ../grid/cell { Cell }
import ../tests/helpers/samples { given_from }
import ../wander { cells_in, rectangle }

// Each clue is a place and a cell. A square of 3 by 3 has the cells 0 1 2, 3 4 5, 6 7 8.
fn deduced(floor: Floor, clues: [(Int, Int)], effort: Int = 10_000) -> Board {
  given = given_from(clues, floor.size())
  var board = Board.new(floor, given, effort) else panic("the effort is enough to begin")
  board.deduce()
  board
}

fn Board.cells(self) -> List<List<Int>> { @candidates.cells_at.map(cells => cells.sorted()) }

const snake: List<List<Int>> = [[0], [1], [2], [5], [4], [3], [6], [7], [8]]

test "the rules alone solve an easy puzzle" {
  floor = Floor(rectangle(3, 3))
  board = deduced(floor, [(0, 0), (2, 2), (8, 8)])
  expect board.clash is none and board.cells() == snake
}

test "a link at an end decides the next cell" {
  var floor = Floor(rectangle(3, 3))
  floor.require_links([each((Cell(0, 0), Cell(1, 0)), (Cell(2, 2), Cell(1, 2)))], none, none)
  expect deduced(floor, [(0, 0), (8, 8)]).cells() == snake
}

test "a linked cell has to be just before or after its partner" {
  var floor = Floor(rectangle(3, 3))
  floor.require_links([(Cell(1, 1), Cell(0, 1))], none, none)
  expect deduced(floor, [(4, 4)]).candidates.places_of[3].sorted() == [3, 5]
}

test "a cell with one neighbor can only be an end" {
  floor = Floor(cells_in("####"))
  expect deduced(floor, []).candidates.places_of[each(0, 3)].sorted() == [0, 3]
}

test "a cell that no place reaches is a clash, and so is a place that no cell does" {
  floor = Floor(rectangle(3, 3))
  expect deduced(floor, [(0, 0), (2, 4), (4, 6), (6, 4)]).clash is not none
  expect deduced(floor, [(0, 0), (2, 8)]).clash is not none
}

test "a guess is followed up, and can be taken back after a clash" {
  floor = Floor(rectangle(3, 3))
  var board = deduced(floor, [(0, 0), (8, 8)])
  (before, struck) = (board.cells(), board.candidates.struck.size)
  board.put(1, 1)
  board.deduce()
  expect board.cells() == snake

  board.rule_out(4, 4)
  expect board.clash == Candidate { cell: 4, place: 4 }

  board.restore(struck)
  expect board.clash is none and board.cells() == before
}

test "deducing stops as soon as effort is spent" {
  floor = Floor(rectangle(9, 9))
  needed = 10_000 - deduced(floor, [(0, 0), (80, 80)]).effort_left
  expect -100 < deduced(floor, [(0, 0), (80, 80)], needed - 500).effort_left <= 0
}
