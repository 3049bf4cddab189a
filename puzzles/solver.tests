import ../grid/floor { Floor }
import ../tests/helpers/samples { given_from }
import ../wander { rectangle }

// Each clue is a place and a cell. A square of 3 by 3 has the cells 0 1 2, 3 4 5, 6 7 8.
fn solver_for(floor: Floor, clues: [(Int, Int)], effort: Int = 1_000_000) -> Solver {
  given = given_from(clues, floor.size())
  Solver(Board.new(floor, given, effort) else panic("the effort is enough to begin"))
}

const snake: List<Int> = [0, 1, 2, 5, 4, 3, 6, 7, 8]
const mirrored: List<Int> = [0, 3, 6, 7, 4, 1, 2, 5, 8]

test "it finds the answer that isn't known" {
  floor = Floor(rectangle(3, 3))
  (known, other) = each((snake, mirrored), (mirrored, snake))
  var solver = solver_for(floor, [(0, 0), (8, 8)])
  expect solver.find_other(known) == :answer(other)
}

test "it goes on from an answer, to another or to none" {
  floor = Floor(rectangle(3, 3))
  var open = solver_for(floor, [(0, 0), (8, 8)]), shut = solver_for(floor, [(2, 2), (8, 8), (0, 0)])
  expect open.find_other([]) == :answer(snake) and open.find_other(snake) == :answer(mirrored)
  expect shut.find_other([]) == :answer(snake) and shut.find_other(snake) == :no_other
}

test "starting over at every chance loses no answer" {
  floor = Floor(rectangle(4, 4))
  for end in 1..16 {
    var solver = Solver { ..solver_for(floor, [(0, 0), (15, end)]), patience: 2 }
    has_other_color = (end % 4 + end / 4) % 2 == 1
    expect (solver.find_other([]) is :answer(_)) == has_other_color
  }
}

test "it gives up only when effort is spent" {
  floor = Floor(rectangle(9, 9))
  var solver = solver_for(floor, [(0, 0)], 10_000)
  expect solver.find_other([]) == :out_of_effort and -100 < solver.board.effort_left <= 0
}

test "the tightest list is the shortest for its weight, of those that leave a choice" {
  expect tightest([[1], [1, 2, 3], [1, 2], []], [9, 1, 1, 9]) == 2
  expect tightest([[1], [1, 2, 3], [1, 2], []], [9, 2, 1, 9]) == 1
  expect tightest([[1], []], [1, 1]) is none
}
