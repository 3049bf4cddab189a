// Stirring a complete route, and steering it toward a twistiness.
import wander { Cell, Options, Path, Percent, rectangle }
import ./helpers/outcomes { checked_route, outcome }
import ./helpers/routes { steps_of }

// The steps of a path, each from its lesser cell to its greater.
fn undirected_steps(path: Path) -> Set<(Cell, Cell)> {
  Set.of(steps_of(path.cells).map(((a, b)) => if a.x + a.y < b.x + b.y { (a, b) } else { (b, a) }))
}

test "a route is stirred even if it has no twistiness, or has that already" {
  (region, seed) = (rectangle(17, 6), each(0..5))
  ends = each(Options {}, Options { start: Cell(0, 0), end: Cell(0, 5) })
  grown = checked_route(region, Options { ..ends, reshaping_rounds: 0 }, seed)
  twistiness = each(none, Percent.of(grown.turns))
  stirred = checked_route(region, Options { ..ends, twistiness }, seed)
  expect undirected_steps(stirred).difference(undirected_steps(grown)).size >= 10
}

test "stirring moves each end that's free" {
  ends = each(Options {}, Options { start: Cell(0, 0) }, Options { end: Cell(0, 0) })
  var starts_moved = 0, ends_moved = 0
  for seed in 0..20 {
    grown = checked_route(rectangle(8, 8), Options { ..ends, reshaping_rounds: 0 }, seed)
    stirred = checked_route(rectangle(8, 8), ends, seed)
    starts_moved += Int(stirred.start() != grown.start())
    ends_moved += Int(stirred.end() != grown.end())
  }

  expect (ends.start is not none or starts_moved >= 10)
    and (ends.end is not none or ends_moved >= 10)
}

test "stirring moves the ends even where that means reversing a very long route" {
  // Each end move on a ring spans all but one of its 604 cells.
  ring = rectangle(301, 3).filter(cell => cell.y != 1 or cell.x % 300 == 0)
  moved = List.filled_by(5, seed => seed).count(seed => {
    checked_route(ring, seed: seed) != checked_route(ring, Options { reshaping_rounds: 0 }, seed)
  })

  expect moved >= 3
}

test "with no twistiness, about 55 to 60 cells in 100 are turns" {
  turns = List.filled_by(10, seed => checked_route(rectangle(20, 20), seed: seed).turns).sum()
  expect 55 <= 100 * turns / (10 * 398) <= 60
}

test "a route gets the twistiness that's wanted, even with both ends fixed" {
  twistiness = each(25, 50, 75)
  ends = each(Options {}, Options { start: Cell(0, 0), end: Cell(0, 5) })

  // There are 100 cells between the ends, so a percent is a turn.
  expect checked_route(rectangle(17, 6), Options { ..ends, twistiness }, each(0..3)).turns
    == twistiness
}

test "a twistiness is rounded to the nearest turn, and a half is rounded up" {
  // There are 34 cells between the ends, so these come to 13.26, 13.6, 16.32, 16.66 and 25.5.
  (twistiness, turns) = each((39, 13), (40, 14), (48, 16), (49, 17), (75, 26))
  expect checked_route(rectangle(6, 6), Options { twistiness }).turns == turns
}

test "a route gets its twistiness even if it's long enough for some moves to be passed over" {
  expect checked_route(rectangle(167, 6), Options { twistiness: 60 }).turns == 600
}

test "a twistiness that's out of reach gets close to the limit" {
  // A route over an 8 by 8 square has from 14 to 56 turns.
  seed = each(0..3)
  expect checked_route(rectangle(8, 8), Options { twistiness: 0 }, seed).turns == 14
  expect checked_route(rectangle(8, 8), Options { twistiness: 100 }, seed).turns >= 52

  // A route between these corners crosses from each column to the next in an odd number of the six
  // rows, so it has to run vertically in every column, which takes 32 turns.
  options = Options { start: Cell(0, 0), end: Cell(16, 5), twistiness: 25 }
  expect checked_route(rectangle(17, 6), options, seed).turns == 32
}

test "reshaping never leaves a route further from its twistiness" {
  (twistiness, seed) = (each(0, 30, 100), each(0..5))
  grown = checked_route(rectangle(17, 6), Options { twistiness, reshaping_rounds: 0 }, seed)
  reshaped =
    checked_route(rectangle(17, 6), Options { twistiness, reshaping_rounds: each(1, 3) }, seed)
  expect (reshaped.turns - twistiness).abs() <= (grown.turns - twistiness).abs()
}

test "reshaping uses no effort, and leaves a partial path alone" {
  // Two rows are covered without a wrong step if they're begun at a corner.
  (region, start) = (rectangle(20, 2), Cell(0, 0))
  expect checked_route(region, Options { start, twistiness: 50, effort: 39 }).turns == 19

  short = Options { start, effort: 30 }
  expect outcome(region, Options { ..short, twistiness: each(0, 100) })
    == outcome(region, Options { ..short, reshaping_rounds: 0 })
}
