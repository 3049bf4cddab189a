import ./tests/helpers/model
import ./tests/helpers/outcomes { checked_route, outcome, reason }
import ./tests/helpers/routes { steps_of }
import ./tests/helpers/shapes { large_passages, octagon, ring_of_rooms }

test "every small rectangle is covered" {
  _ = checked_route(rectangle(each(1..=9), each(1..=9)), seed: each(0..3))
}

test "a region may lie anywhere on the grid" {
  (left, top) = (Int.max_value() - 3, Int.min_value())
  _ = checked_route(rectangle(4, 4).map(cell => Cell(left + cell.x, top + cell.y)))
}

test "the random numbers choose the route, and the order of the cells doesn't" {
  region = rectangle(8, 8)
  expect checked_route(region, seed: 1) == checked_route(region.reversed() + region, seed: 1)
  expect Set.of(List.filled_by(20, seed => copy checked_route(region, seed: seed).cells)).size == 20
}

test "a route starts and ends where it's asked to" {
  start = each(none, some(Cell(0, 0)), some(Cell(3, 3)))
  end = each(none, some(Cell(1, 0)), some(Cell(7, 4)))
  _ = checked_route(rectangle(8, 6), Options { start, end }, each(0..5))
}

test "rooms that are joined by narrow corridors are covered" {
  region = cells_in("""
    #####..####..###
    ###########..###
    #####..####..###
    #####..#########
    """)

  _ = checked_route(region, Options { start: each(none, some(Cell(0, 0))) }, each(0..10))
}

test "a route uses its links, however often and whichever way round they're given" {
  bend = [Cell(2, 2), Cell(3, 2), Cell(3, 3), Cell(3, 4)]
  links = steps_of(bend) + steps_of(bend.reversed()) + steps_of([Cell(5, 4), Cell(5, 5)])
  _ = checked_route(
    rectangle(6, 6),
    Options { links, end: each(none, some(Cell(5, 5))) },
    each(0..10),
  )
}

test "a route is found even if it has to begin with an unlikely step" {
  links = steps_of([Cell(0, 0), Cell(0, 1), Cell(1, 1)])
    + [(Cell(2, 0), Cell(3, 0)), (Cell(2, 2), Cell(2, 3))]
  _ = checked_route(rectangle(4, 4), Options { start: Cell(1, 2), links }, each(0..10))
}

test "a route is found even if the search begins at a cell where none ends" {
  links = steps_of([Cell(0, 1), Cell(0, 2)]) + steps_of([Cell(2, 0), Cell(2, 1), Cell(2, 2)])
  _ = checked_route(cells_in("###\n#.#\n###\n###"), Options { links }, each(0..10))
}

test "a route is found even if the search sets off the wrong way along a passage" {
  _ = checked_route(
    rectangle(500, 2),
    Options { start: Cell(125, 0), end: Cell(375, 1) },
    each(0..10),
  )
}

test "a route with free ends may start in either dead end" {
  starts = List.filled_by(20, seed => checked_route(rectangle(5, 1), seed: seed).start())
  expect Set.of(starts) == Set.of([Cell(0, 0), Cell(4, 0)])
}

test "a route can be regrown around a part that's kept" {
  (region, seed) = (rectangle(12, 12), each(0..5))
  first = checked_route(region, seed: seed)
  links = steps_of(first.cells).filter(((a, b)) => a.x < 6 and b.x < 6)
  expect checked_route(region, Options { links, twistiness: 70 }, seed + 100) != first
}

test "a request that's drawn from a real route is never refused, and is solved" {
  var rng = random.new(each(0..4))
  for seed in 0..100 {
    whole = checked_route(rectangle(8, 8), Options { reshaping_rounds: 40 }, rng.below(1_000_000))
    region = whole.cells[..rng.between(2, 64)]
    density = rng.float()
    options = Options {
      start: if rng.chance(0.5) { region.first() } else { none },
      end: if rng.chance(0.5) { region.last() } else { none },
      links: steps_of(region).filter(_ => rng.chance(density)),
      twistiness: rng.between(0, 100),
      reshaping_rounds: 40,
    }

    _ = checked_route(region, options, seed)
  }
}

// A hole and a few links leave the tip little room to bite its way out of a bad beginning.
test "every seed solves a small floor with a hole, whichever of a route's ends and links it has" {
  var rng = random.new(each(0..4))
  for _ in 0..500 {
    (width, height) = (rng.between(3, 4), 4)
    hole = Cell(rng.between(1, width - 2), rng.between(1, height - 2))
    region = rectangle(width, height).filter(cell => cell != hole)
    known = checked_route(region, Options { reshaping_rounds: 8 }, rng.below(1_000_000))
    options = Options {
      start: if rng.chance(0.2) { known.start() } else { none },
      end: if rng.chance(0.2) { known.end() } else { none },
      links: steps_of(known.cells).filter(_ => rng.chance(0.4)),
      reshaping_rounds: 0,
    }

    for seed in 0..5 { _ = checked_route(region, options, seed) }
  }
}

test "every seed solves a long passage, wherever along it a route's ends are" {
  var rng = random.new(each(0..4))
  for _ in 0..10 {
    region = rectangle(2 * rng.between(100, 250), rng.between(2, 4))
    known = checked_route(region, Options { start: rng.choice(region) }, rng.below(1_000_000))
    options = Options { start: known.start(), end: known.end(), reshaping_rounds: 0 }
    for seed in 0..3 { _ = checked_route(region, options, seed) }
  }
}

test "a floor that has to be woven gets its ends and links, whichever of them are given" {
  region = each(octagon(24, 9), ring_of_rooms(3, 7, [0]), cells_in(large_passages))
  var rng = random.new(0)
  for seed in 0..12 {
    known = checked_route(region, Options { reshaping_rounds: 8 }, seed)
    options = Options {
      start: if seed % 2 == 0 { known.start() } else { none },
      end: if seed % 4 < 2 { known.end() } else { none },
      links: steps_of(known.cells).filter(_ => rng.chance(0.2 * F64(seed / 4))),
      reshaping_rounds: 0,
    }

    _ = checked_route(region, options, seed + 100)
  }
}

test "woven routes vary with the seed alone, and get their twistiness" {
  (region, options) = (ring_of_rooms(3, 7, [0]), Options { reshaping_rounds: 0 })
  expect checked_route(region, options) == checked_route(region.reversed() + region, options)
  expect Set.of(List.filled_by(10, seed => copy checked_route(region, options, seed).cells)).size
    == 10

  // There are 398 cells between the ends.
  expect checked_route(region, Options { twistiness: 50 }, each(0..3)).turns == 199
}

test "wherever effort runs out on a floor that has to be woven, the path begins at the start" {
  (region, start) = (cells_in(large_passages), Cell(9, 14))
  var completed = Set<Bool>()
  for effort in 0..20_000 by 97 {
    options = Options { start, effort, reshaping_rounds: 0 }
    found = outcome(region, options)
    match found {
      :complete(path) => expect model.is_route(path.cells, region, options)
      :incomplete(path) => expect model.is_path_in(path.cells, region) and path.start() == start
    }

    completed.add(found is :complete(_))
  }

  expect completed.size == 2
}

test "an octagon is still incomplete with little effort, and refused if its colors rule it out" {
  expect outcome(octagon(60, 18), Options { effort: 10 }) is :incomplete(_)
  expect reason(octagon(31, 10)) == "no path can cover 381 dark and 360 light checkerboard cells"
}
