// How much effort `grow` has, and the partial paths that it gives when that runs out.
import wander { Cell, Options, default_effort, rectangle }
import ./helpers/model
import ./helpers/outcomes { checked_route, outcome }
import ./helpers/shapes { down_from, right_from }

test "the default effort is 5 million, and 1,000 for each cell" {
  expect default_effort(0) == 5_000_000 and default_effort(2000) == 7_000_000
}

test "the default effort stops at the most that can be asked for" {
  expect default_effort(Size.largest()) == Size.largest()
}

test "running out of effort gives a partial path that's marked incomplete" {
  region = rectangle(10, 10)
  effort = each(0, 1, 50)
  expect outcome(region, Options { effort }) is :incomplete(path)
    and model.is_path_in(path.cells, region)
    and effort / 2 < path.cells.size <= effort + 1
}

test "all the parts share one allowance of effort, and a step takes one unit" {
  // Each step along a corridor is a part.
  (corridor, effort) = (rectangle(30, 1), each(0..29))
  expect outcome(corridor, Options { effort }) is :incomplete(path)
    and path.cells.size == effort + 1
  _ = checked_route(corridor, Options { effort: 29 })
}

test "a partial path begins at the start" {
  options = Options { start: Cell(4, 4), end: Cell(0, 1), effort: each(0, 30, 98) }
  expect outcome(rectangle(10, 10), options) is :incomplete(path) and path.start() == Cell(4, 4)
}

test "a partial path needn't have the end or the links" {
  (start, end, link) = (Cell(0, 0), Cell(9, 0), right_from(8, 9))
  options = Options { start, end, links: [link], effort: 5 }
  for seed in 0..100 {
    expect outcome(rectangle(10, 10), options, seed) is :incomplete(path)
      and path.cells.size == 6
      and path.start() == start
      and not [end, link.0, link.1].any(cell => path.cells.has(cell))
  }
}

test "a search that can't succeed stops, and gives the longest path that it found" {
  // No route joins these ends, though no reason rules them out. A path that saves the end for last
  // can cover all but one of the other 17 cells.
  (region, options) =
    (rectangle(6, 3), Options { start: Cell(1, 0), end: Cell(4, 0), effort: 5000 })
  expect not model.has_route(region, options)
  expect outcome(region, options, each(0..5)) is :incomplete(path)
    and path.start() == Cell(1, 0)
    and path.cells.size == 16
}

test "the longest path is given whichever move the effort runs out on" {
  // The same search is cut short at each point, after it has had time to find its 16 cells.
  for effort in 2000..3500 {
    options = Options { start: Cell(1, 0), end: Cell(4, 0), effort }
    expect outcome(rectangle(6, 3), options) is :incomplete(path) and path.cells.size == 16
  }
}

test "a passage with links is incomplete with little effort, and its path begins at the start" {
  (start, links) = (Cell(80, 1), [down_from(49, 0), right_from(86, 1)])
  expect outcome(rectangle(100, 2), Options { start, links, effort: 10 }, each(0..5))
      is :incomplete(path)
    and path.start() == start
}
