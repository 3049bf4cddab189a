import random
import ../grid/cell { Cell }
import ../tests/helpers/model
import ../tests/helpers/shapes { cloister, down_from, right_from }
import ../wander { Options, cells_in, rectangle }

// Weaves a floor as one part. The request mustn't be one that's refused.
fn weaving(region: [Cell], options: Options, effort: Int, seed: Int) -> (List<Cell>?, Int) {
  var floor = Floor(region), rng = random.new(seed)
  entry = options.start.map(cell => floor.number_of(cell))
  exit = options.end.map(cell => floor.number_of(cell))
  floor.require_links(options.links, entry, exit)
  woven = weave(floor, Part { cells: floor.all_numbers(), entry, exit }, effort, edit rng)
  (woven.route.map(route => route.map(cell => floor.cells[cell])), woven.effort_left)
}

test "a rectangle is woven, with either end given or free" {
  region = rectangle(each(7, 8), 5)
  options = Options {
    start: each(none, some(Cell(0, 0))),
    end: each(none, some(Cell(region.size / 5 - 1, 4))),
  }

  expect weaving(region, options, 100_000, each(0..5)).0 is some(route)
    and model.is_route(route, region, options)
}

// Weaving gets most of the effort, so it mustn't leave these to the trail.
test "a free end is moved past the links that cross a passage" {
  region = rectangle(60, 2)
  links = [down_from(10, 0), right_from(20, 0), down_from(30, 0), down_from(45, 0)]
  options = each(
    Options { links },
    Options { links, start: Cell(55, 1) },
    Options { links, end: Cell(55, 1) },
  )
  for seed in 0..20 {
    expect weaving(region, options, 100_000, seed).0 is some(route)
      and model.is_route(route, region, options)
  }
}

test "a route is moved to the other side of a courtyard, if its links cross the passage there" {
  region = cloister(20, 20)
  options = Options {
    start: Cell(0, 9),
    end: Cell(19, 9),
    links: [down_from(6, 0), down_from(12, 0)],
  }

  for seed in 0..20 {
    expect weaving(region, options, 100_000, seed).0 is some(route)
      and model.is_route(route, region, options)
  }
}

test "a small request that isn't refused is woven exactly if it has a route" {
  var rng = random.new(each(0..4)), seen = Set<Bool>()
  for seed in 0..1500 {
    region = rectangle(4, 4).filter(_ => rng.chance(0.92))
    steps = region.flat_map(a => [(a, Cell(a.x + 1, a.y)), (a, Cell(a.x, a.y + 1))])
    options = Options {
      start: if rng.chance(0.5) { rng.choice(region) } else { none },
      end: if rng.chance(0.5) { rng.choice(region) } else { none },
      links: steps.filter(((_, b)) => region.has(b) and rng.chance(0.15)),
      effort: 0,
    }

    _ = wander.grow(region, edit rng, options) catch _ { continue }
    (woven, _) = weaving(region, options, 10_000, seed)
    if woven is some(route) {
      expect model.is_route(route, region, options)
    } else {
      expect not model.has_route(region, options)
    }

    seen.add(woven is none)
  }

  expect seen.size == 2
}

test "weaving stops when its effort is spent, and overspends by one flood at most" {
  // Each cell can have two steps, but the top left corner's close these links into a loop.
  links: List<(Cell, Cell)> = [(Cell(1, 0), Cell(1, 1)), (Cell(1, 1), Cell(0, 1))]
  options = Options { start: Cell(3, 0), end: Cell(3, 3), links }
  for effort in 0..300 {
    (route, effort_left) = weaving(rectangle(4, 4), options, effort, effort)
    expect route is none and -10 < effort_left <= 0
  }
}

test "weaving stops early if the cells can't all have two steps" {
  // The left half has three dark cells too many, and the right half three light ones.
  region = cells_in("""
    ..#..........#..
    .###........###.
    ################
    ################
    ###.#......#.###
    """)

  (route, effort_left) = weaving(region, Options {}, 100_000, each(0..5))
  expect route is none and effort_left > 99_000
}
