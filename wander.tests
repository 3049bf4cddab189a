import ./tests/helpers/model
import ./tests/helpers/outcomes { checked_route, outcome, reason }
import ./tests/helpers/routes { steps_of }
import ./tests/helpers/shapes { down_from, large_passages, octagon, right_from, ring_of_rooms }

test "every small rectangle is covered" {
  _ = checked_route(rectangle(each(1..=9), each(1..=9)), seed: each(0..3))
}

test "a region may lie anywhere on the grid" {
  (left, top) = (Int.max_value() - 3, Int.min_value())
  _ = checked_route(rectangle(4, 4).map(cell => Cell(left + cell.x, top + cell.y)))
}

test "the random numbers choose the route, and the order of the cells doesn't" {
  region = rectangle(8, 8)
  expect checked_route(region, seed: 1) == checked_route(region.reversed() + region, seed: 1)
  expect Set.of(List.filled_by(20, seed => copy checked_route(region, seed: seed).cells)).size == 20
}

test "running out of effort gives a partial path that's marked incomplete" {
  region = rectangle(10, 10)
  effort = each(0, 1, 50)
  expect outcome(region, Options { effort }) is :incomplete(path)
    and model.is_path_in(path.cells, region)
    and effort / 2 < path.cells.size <= effort + 1
}

test "all the rooms share one allowance of effort, and a step takes one unit" {
  // Each step along a corridor is a room.
  (corridor, effort) = (rectangle(30, 1), each(0..29))
  expect outcome(corridor, Options { effort }) is :incomplete(path)
    and path.cells.size == effort + 1
  _ = checked_route(corridor, Options { effort: 29 })
}

test "the default effort is 5 million, and 1,000 for each cell" {
  expect default_effort(0) == 5_000_000 and default_effort(2000) == 7_000_000
}

test "the default effort stops at the most that can be asked for" {
  expect default_effort(Size.largest()) == Size.largest()
}

test "a route starts and ends where it's asked to" {
  start = each(none, some(Cell(0, 0)), some(Cell(3, 3)))
  end = each(none, some(Cell(1, 0)), some(Cell(7, 4)))
  _ = checked_route(rectangle(8, 6), Options { start, end }, each(0..5))
}

test "a partial path begins at the start" {
  options = Options { start: Cell(4, 4), end: Cell(0, 1), effort: each(0, 30, 98) }
  expect outcome(rectangle(10, 10), options) is :incomplete(path) and path.start() == Cell(4, 4)
}

test "a partial path needn't have the end or the links" {
  (start, end, link) = (Cell(0, 0), Cell(9, 0), right_from(8, 9))
  options = Options { start, end, links: [link], effort: 5 }
  for seed in 0..100 {
    expect outcome(rectangle(10, 10), options, seed) is :incomplete(path)
      and path.cells.size == 6
      and path.start() == start
      and not [end, link.0, link.1].any(cell => path.cells.has(cell))
  }
}

test "rooms that are joined by narrow corridors are covered" {
  region = cells_in("""
    #####..####..###
    ###########..###
    #####..####..###
    #####..#########
    """)

  _ = checked_route(region, Options { start: each(none, some(Cell(0, 0))) }, each(0..10))
}

test "a route uses its links, however often and whichever way round they're given" {
  bend = [Cell(2, 2), Cell(3, 2), Cell(3, 3), Cell(3, 4)]
  links = steps_of(bend) + steps_of(bend.reversed()) + steps_of([Cell(5, 4), Cell(5, 5)])
  _ = checked_route(
    rectangle(6, 6),
    Options { links, end: each(none, some(Cell(5, 5))) },
    each(0..10),
  )
}

test "a route is found even if it has to begin with an unlikely step" {
  links = steps_of([Cell(0, 0), Cell(0, 1), Cell(1, 1)])
    + [(Cell(2, 0), Cell(3, 0)), (Cell(2, 2), Cell(2, 3))]
  _ = checked_route(rectangle(4, 4), Options { start: Cell(1, 2), links }, each(0..10))
}

test "a route is found even if the search begins at a cell where none ends" {
  links = steps_of([Cell(0, 1), Cell(0, 2)]) + steps_of([Cell(2, 0), Cell(2, 1), Cell(2, 2)])
  _ = checked_route(cells_in("###\n#.#\n###\n###"), Options { links }, each(0..10))
}

test "a route is found even if the search sets off the wrong way along a passage" {
  _ = checked_route(
    rectangle(500, 2),
    Options { start: Cell(125, 0), end: Cell(375, 1) },
    each(0..10),
  )
}

test "a route gets the twistiness that's wanted, even with both ends fixed" {
  twistiness = each(25, 50, 75)
  ends = each(Options {}, Options { start: Cell(0, 0), end: Cell(0, 5) })

  // There are 100 cells between the ends, so a percent is a turn.
  expect checked_route(rectangle(17, 6), Options { ..ends, twistiness }, each(0..3)).turns
    == twistiness
}

test "a twistiness is rounded to the nearest turn, and a half is rounded up" {
  // There are 34 cells between the ends, so these come to 13.26, 13.6, 16.32, 16.66 and 25.5.
  (twistiness, turns) = each((39, 13), (40, 14), (48, 16), (49, 17), (75, 26))
  expect checked_route(rectangle(6, 6), Options { twistiness }).turns == turns
}

// The steps of a path, each from its lesser cell to its greater.
fn undirected_steps(path: Path) -> Set<(Cell, Cell)> {
  Set.of(steps_of(path.cells).map(((a, b)) => if a.x + a.y < b.x + b.y { (a, b) } else { (b, a) }))
}

test "a route is stirred even if it has no twistiness, or has that already" {
  (region, seed) = (rectangle(17, 6), each(0..5))
  ends = each(Options {}, Options { start: Cell(0, 0), end: Cell(0, 5) })
  grown = checked_route(region, Options { ..ends, reshaping_rounds: 0 }, seed)
  twistiness = each(none, Percent.of(grown.turns))
  stirred = checked_route(region, Options { ..ends, twistiness }, seed)
  expect undirected_steps(stirred).difference(undirected_steps(grown)).size >= 10
}

test "stirring moves each end that's free" {
  ends = each(Options {}, Options { start: Cell(0, 0) }, Options { end: Cell(0, 0) })
  var starts_moved = 0, ends_moved = 0
  for seed in 0..20 {
    grown = checked_route(rectangle(8, 8), Options { ..ends, reshaping_rounds: 0 }, seed)
    stirred = checked_route(rectangle(8, 8), ends, seed)
    starts_moved += Int(stirred.start() != grown.start())
    ends_moved += Int(stirred.end() != grown.end())
  }

  expect (ends.start is not none or starts_moved >= 10)
    and (ends.end is not none or ends_moved >= 10)
}

test "stirring moves the ends even where that means reversing a very long route" {
  // Each end move on a ring spans all but one of its 604 cells.
  ring = rectangle(301, 3).filter(cell => cell.y != 1 or cell.x % 300 == 0)
  moved = List.filled_by(5, seed => seed).count(seed => {
    checked_route(ring, seed: seed) != checked_route(ring, Options { reshaping_rounds: 0 }, seed)
  })

  expect moved >= 3
}

test "a route with free ends may start in either dead end" {
  starts = List.filled_by(20, seed => checked_route(rectangle(5, 1), seed: seed).start())
  expect Set.of(starts) == Set.of([Cell(0, 0), Cell(4, 0)])
}

test "with no twistiness, about 55 to 60 cells in 100 are turns" {
  turns = List.filled_by(10, seed => checked_route(rectangle(20, 20), seed: seed).turns).sum()
  expect 55 <= 100 * turns / (10 * 398) <= 60
}

test "a route gets its twistiness even if it's long enough for some moves to be passed over" {
  expect checked_route(rectangle(167, 6), Options { twistiness: 60 }).turns == 600
}

test "a twistiness that's out of reach gets close to the limit" {
  // A route over an 8 by 8 square has from 14 to 56 turns.
  seed = each(0..3)
  expect checked_route(rectangle(8, 8), Options { twistiness: 0 }, seed).turns == 14
  expect checked_route(rectangle(8, 8), Options { twistiness: 100 }, seed).turns >= 52

  // A route between these corners crosses from each column to the next in an odd number of the six
  // rows, so it has to run vertically in every column, which takes 32 turns.
  options = Options { start: Cell(0, 0), end: Cell(16, 5), twistiness: 25 }
  expect checked_route(rectangle(17, 6), options, seed).turns == 32
}

test "reshaping never leaves a route further from its twistiness" {
  (twistiness, seed) = (each(0, 30, 100), each(0..5))
  grown = checked_route(rectangle(17, 6), Options { twistiness, reshaping_rounds: 0 }, seed)
  reshaped =
    checked_route(rectangle(17, 6), Options { twistiness, reshaping_rounds: each(1, 3) }, seed)
  expect (reshaped.turns - twistiness).abs() <= (grown.turns - twistiness).abs()
}

test "reshaping uses no effort, and leaves a partial path alone" {
  // Two rows are covered without a wrong step if they're begun at a corner.
  (region, start) = (rectangle(20, 2), Cell(0, 0))
  expect checked_route(region, Options { start, twistiness: 50, effort: 39 }).turns == 19

  short = Options { start, effort: 30 }
  expect outcome(region, Options { ..short, twistiness: each(0, 100) })
    == outcome(region, Options { ..short, reshaping_rounds: 0 })
}

test "a route can be regrown around a part that's kept" {
  (region, seed) = (rectangle(12, 12), each(0..5))
  first = checked_route(region, seed: seed)
  links = steps_of(first.cells).filter(((a, b)) => a.x < 6 and b.x < 6)
  expect checked_route(region, Options { links, twistiness: 70 }, seed + 100) != first
}

test "a search that can't succeed stops, and gives the longest path that it found" {
  // No route joins these ends, though no reason rules them out. A path that saves the end for last
  // can cover all but one of the other 17 cells.
  (region, options) =
    (rectangle(6, 3), Options { start: Cell(1, 0), end: Cell(4, 0), effort: 5000 })
  expect not model.has_route(region, options)
  expect outcome(region, options, each(0..5)) is :incomplete(path)
    and path.start() == Cell(1, 0)
    and path.cells.size == 16
}

test "the longest path is given whichever move the effort runs out on" {
  // The same search is cut short at each point, after it has had time to find its 16 cells.
  for effort in 2000..3500 {
    options = Options { start: Cell(1, 0), end: Cell(4, 0), effort }
    expect outcome(rectangle(6, 3), options) is :incomplete(path) and path.cells.size == 16
  }
}

test "a request that's drawn from a real route is never refused, and is solved" {
  var rng = random.new(each(0..4))
  for seed in 0..100 {
    whole = checked_route(rectangle(8, 8), Options { reshaping_rounds: 40 }, rng.below(1_000_000))
    region = whole.cells[..rng.between(2, 64)]
    density = rng.float()
    options = Options {
      start: if rng.chance(0.5) { region.first() } else { none },
      end: if rng.chance(0.5) { region.last() } else { none },
      links: steps_of(region).filter(_ => rng.chance(density)),
      twistiness: rng.between(0, 100),
      reshaping_rounds: 40,
    }

    _ = checked_route(region, options, seed)
  }
}

// A hole and a few links leave the tip little room to bite its way out of a bad beginning.
test "every seed solves a small floor with a hole, whichever of a route's ends and links it has" {
  var rng = random.new(each(0..4))
  for _ in 0..500 {
    (width, height) = (rng.between(3, 4), 4)
    hole = Cell(rng.between(1, width - 2), rng.between(1, height - 2))
    region = rectangle(width, height).filter(cell => cell != hole)
    known = checked_route(region, Options { reshaping_rounds: 8 }, rng.below(1_000_000))
    options = Options {
      start: if rng.chance(0.2) { known.start() } else { none },
      end: if rng.chance(0.2) { known.end() } else { none },
      links: steps_of(known.cells).filter(_ => rng.chance(0.4)),
      reshaping_rounds: 0,
    }

    for seed in 0..5 { _ = checked_route(region, options, seed) }
  }
}

test "every seed solves a long passage, wherever along it a route's ends are" {
  var rng = random.new(each(0..4))
  for _ in 0..10 {
    region = rectangle(2 * rng.between(100, 250), rng.between(2, 4))
    known = checked_route(region, Options { start: rng.choice(region) }, rng.below(1_000_000))
    options = Options { start: known.start(), end: known.end(), reshaping_rounds: 0 }
    for seed in 0..3 { _ = checked_route(region, options, seed) }
  }
}

test "a floor that has to be woven gets its ends and links, whichever of them are given" {
  region = each(octagon(24, 9), ring_of_rooms(3, 7, [0]), cells_in(large_passages))
  var rng = random.new(0)
  for seed in 0..12 {
    known = checked_route(region, Options { reshaping_rounds: 8 }, seed)
    options = Options {
      start: if seed % 2 == 0 { known.start() } else { none },
      end: if seed % 4 < 2 { known.end() } else { none },
      links: steps_of(known.cells).filter(_ => rng.chance(0.2 * F64(seed / 4))),
      reshaping_rounds: 0,
    }

    _ = checked_route(region, options, seed + 100)
  }
}

test "woven routes vary with the seed alone, and get their twistiness" {
  (region, options) = (ring_of_rooms(3, 7, [0]), Options { reshaping_rounds: 0 })
  expect checked_route(region, options) == checked_route(region.reversed() + region, options)
  expect Set.of(List.filled_by(10, seed => copy checked_route(region, options, seed).cells)).size
    == 10

  // There are 398 cells between the ends.
  expect checked_route(region, Options { twistiness: 50 }, each(0..3)).turns == 199
}

test "wherever effort runs out on a floor that has to be woven, the path begins at the start" {
  (region, start) = (cells_in(large_passages), Cell(9, 14))
  var completed = Set<Bool>()
  for effort in 0..20_000 by 97 {
    options = Options { start, effort, reshaping_rounds: 0 }
    found = outcome(region, options)
    match found {
      :complete(path) => expect model.is_route(path.cells, region, options)
      :incomplete(path) => expect model.is_path_in(path.cells, region) and path.start() == start
    }

    completed.add(found is :complete(_))
  }

  expect completed.size == 2
}

test "an octagon is still incomplete with little effort, and refused if its colors rule it out" {
  expect outcome(octagon(60, 18), Options { effort: 10 }) is :incomplete(_)
  expect reason(octagon(31, 10)) == "no path can cover 381 dark and 360 light checkerboard cells"
}

test "a passage with links is incomplete with little effort, and its path begins at the start" {
  (start, links) = (Cell(80, 1), [down_from(49, 0), right_from(86, 1)])
  expect outcome(rectangle(100, 2), Options { start, links, effort: 10 }, each(0..5))
      is :incomplete(path)
    and path.start() == start
}
