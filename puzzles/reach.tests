import ../tests/helpers/samples { given_from }
import ../wander { rectangle }

// The cells of a square of 3 by 3 are numbered 0 1 2, 3 4 5, 6 7 8.
fn reach(clues: [(Int, Int)], effort: Int = 1000) -> List<List<Int>>? {
  var effort_left = effort
  cells_at = try cells_in_reach(Floor(rectangle(3, 3)), given_from(clues, 9), edit effort_left)
  cells_at.map(cells => cells.sorted())
}

test "a place before, between or after clues has the cells that are near enough" {
  expect reach([(2, 0), (5, 5)]) is some(cells_at)
    and cells_at[..7] == [[0, 2, 4, 6], [1, 3], [0], [1, 3], [2, 4], [5], [2, 4, 8]]
}

test "with no clues, any cell can be anywhere" {
  expect reach([]) is some(cells_at) and cells_at.all(cells => cells.size == 9)
}

test "clues that are too far apart leave a place with no cell" {
  expect reach([(0, 0), (2, 8)]) is some(cells_at) and cells_at[1].is_empty()
}

test "it stops when effort runs out, before the first clue or after it" {
  expect reach([(each(0, 8), 0)], each(0, 10)) is none
}
