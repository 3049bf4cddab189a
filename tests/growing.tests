// Finding a route, with the ends and links that were asked for.
import random
import wander { Cell, Options, cells_in, rectangle }
import ./helpers/outcomes { checked_route }
import ./helpers/routes { steps_of }

test "every small rectangle is covered" {
  _ = checked_route(rectangle(each(1..=9), each(1..=9)), seed: each(0..3))
}

test "a region may lie anywhere on the grid" {
  (left, top) = (Int.max_value() - 3, Int.min_value())
  _ = checked_route(rectangle(4, 4).map(cell => Cell(left + cell.x, top + cell.y)))
}

test "the random numbers choose the route, and the order of the cells doesn't" {
  region = rectangle(8, 8)
  expect checked_route(region, seed: 1) == checked_route(region.reversed() + region, seed: 1)
  expect Set.of(List.filled_by(20, seed => copy checked_route(region, seed: seed).cells)).size == 20
}

test "rooms that are joined by narrow corridors are covered" {
  region = cells_in("""
    #####..####..###
    ###########..###
    #####..####..###
    #####..#########
    """)

  _ = checked_route(region, Options { start: each(none, some(Cell(0, 0))) }, each(0..10))
}

test "a route starts and ends where it's asked to" {
  start = each(none, some(Cell(0, 0)), some(Cell(3, 3)))
  end = each(none, some(Cell(1, 0)), some(Cell(7, 4)))
  _ = checked_route(rectangle(8, 6), Options { start, end }, each(0..5))
}

test "a route with free ends may start in either dead end" {
  starts = List.filled_by(20, seed => checked_route(rectangle(5, 1), seed: seed).start())
  expect Set.of(starts) == Set.of([Cell(0, 0), Cell(4, 0)])
}

test "a route uses its links, however often and whichever way round they're given" {
  bend = [Cell(2, 2), Cell(3, 2), Cell(3, 3), Cell(3, 4)]
  links = steps_of(bend) + steps_of(bend.reversed()) + steps_of([Cell(5, 4), Cell(5, 5)])
  _ = checked_route(
    rectangle(6, 6),
    Options { links, end: each(none, some(Cell(5, 5))) },
    each(0..10),
  )
}

test "a route can be regrown around a part that's kept" {
  (region, seed) = (rectangle(12, 12), each(0..5))
  first = checked_route(region, seed: seed)
  links = steps_of(first.cells).filter(((a, b)) => a.x < 6 and b.x < 6)
  expect checked_route(region, Options { links, twistiness: 70 }, seed + 100) != first
}

test "a route is found even if it has to begin with an unlikely step" {
  links = steps_of([Cell(0, 0), Cell(0, 1), Cell(1, 1)])
    + [(Cell(2, 0), Cell(3, 0)), (Cell(2, 2), Cell(2, 3))]
  _ = checked_route(rectangle(4, 4), Options { start: Cell(1, 2), links }, each(0..10))
}

test "a route is found even if the search begins at a cell where none ends" {
  links = steps_of([Cell(0, 1), Cell(0, 2)]) + steps_of([Cell(2, 0), Cell(2, 1), Cell(2, 2)])
  _ = checked_route(cells_in("###\n#.#\n###\n###"), Options { links }, each(0..10))
}

test "a route is found even if the search sets off the wrong way along a passage" {
  _ = checked_route(
    rectangle(500, 2),
    Options { start: Cell(125, 0), end: Cell(375, 1) },
    each(0..10),
  )
}

test "a request that's drawn from a real route is never refused, and is solved" {
  var rng = random.new(each(0..4))
  for seed in 0..100 {
    whole = checked_route(rectangle(8, 8), Options { reshaping_rounds: 40 }, rng.below(1_000_000))
    region = whole.cells[..rng.between(2, 64)]
    density = rng.float()
    options = Options {
      start: if rng.chance(0.5) { region.first() } else { none },
      end: if rng.chance(0.5) { region.last() } else { none },
      links: steps_of(region).filter(_ => rng.chance(density)),
      twistiness: rng.between(0, 100),
      reshaping_rounds: 40,
    }

    _ = checked_route(region, options, seed)
  }
}

// A hole and a few links leave the tip little room to bite its way out of a bad beginning.
test "every seed solves a small floor with a hole, whichever of a route's ends and links it has" {
  var rng = random.new(each(0..4))
  for _ in 0..500 {
    (width, height) = (rng.between(3, 4), 4)
    hole = Cell(rng.between(1, width - 2), rng.between(1, height - 2))
    region = rectangle(width, height).filter(cell => cell != hole)
    known = checked_route(region, Options { reshaping_rounds: 8 }, rng.below(1_000_000))
    options = Options {
      start: if rng.chance(0.2) { known.start() } else { none },
      end: if rng.chance(0.2) { known.end() } else { none },
      links: steps_of(known.cells).filter(_ => rng.chance(0.4)),
      reshaping_rounds: 0,
    }

    for seed in 0..5 { _ = checked_route(region, options, seed) }
  }
}

test "every seed solves a long passage, wherever along it a route's ends are" {
  var rng = random.new(each(0..4))
  for _ in 0..10 {
    region = rectangle(2 * rng.between(100, 250), rng.between(2, 4))
    known = checked_route(region, Options { start: rng.choice(region) }, rng.below(1_000_000))
    options = Options { start: known.start(), end: known.end(), reshaping_rounds: 0 }
    for seed in 0..3 { _ = checked_route(region, options, seed) }
  }
}
