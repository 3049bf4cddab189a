import ./tests/helpers/model
import ./tests/helpers/outcomes { checked_route, outcome, reason }
import ./tests/helpers/reasons { Ground }
import ./tests/helpers/routes { steps_of }
import ./tests/helpers/shapes { down_from, large_passages, octagon, right_from, ring_of_rooms }

test "every small rectangle is covered" {
  _ = checked_route(rectangle(each(1..=9), each(1..=9)), seed: each(0..3))
}

test "a region may lie anywhere on the grid" {
  (left, top) = (Int.max_value() - 3, Int.min_value())
  _ = checked_route(rectangle(4, 4).map(cell => Cell(left + cell.x, top + cell.y)))
}

test "the random numbers choose the route, and the order of the cells doesn't" {
  region = rectangle(8, 8)
  expect checked_route(region, seed: 1) == checked_route(region.reversed() + region, seed: 1)
  expect Set.of(List.filled_by(20, seed => copy checked_route(region, seed: seed).cells)).size == 20
}

test "running out of effort gives a partial path that's marked incomplete" {
  region = rectangle(10, 10)
  effort = each(0, 1, 50)
  expect outcome(region, Options { effort }) is :incomplete(path)
    and model.is_path_in(path.cells, region)
    and effort / 2 < path.cells.size <= effort + 1
}

test "all the rooms share one allowance of effort, and a step takes one unit" {
  // Each step along a corridor is a room.
  (corridor, effort) = (rectangle(30, 1), each(0..29))
  expect outcome(corridor, Options { effort }) is :incomplete(path)
    and path.cells.size == effort + 1
  _ = checked_route(corridor, Options { effort: 29 })
}

test "the default effort is 5 million, and 1,000 for each cell" {
  expect default_effort(0) == 5_000_000 and default_effort(2000) == 7_000_000
}

test "the default effort stops at the most that can be asked for" {
  expect default_effort(Size.largest()) == Size.largest()
}

test "a route starts and ends where it's asked to" {
  start = each(none, some(Cell(0, 0)), some(Cell(3, 3)))
  end = each(none, some(Cell(1, 0)), some(Cell(7, 4)))
  _ = checked_route(rectangle(8, 6), Options { start, end }, each(0..5))
}

test "a partial path begins at the start" {
  options = Options { start: Cell(4, 4), end: Cell(0, 1), effort: each(0, 30, 98) }
  expect outcome(rectangle(10, 10), options) is :incomplete(path) and path.start() == Cell(4, 4)
}

test "a partial path needn't have the end or the links" {
  (start, end, link) = (Cell(0, 0), Cell(9, 0), right_from(8, 9))
  options = Options { start, end, links: [link], effort: 5 }
  for seed in 0..100 {
    expect outcome(rectangle(10, 10), options, seed) is :incomplete(path)
      and path.cells.size == 6
      and path.start() == start
      and not [end, link.0, link.1].any(cell => path.cells.has(cell))
  }
}

test "the ends have to be in the region, and differ unless it's one cell" {
  (inside, outside) = (Cell(0, 0), Cell(2, 0))
  expect outcome(rectangle(2, 2), Options { start: outside }) fails Refusal.outside(outside)
  expect outcome(rectangle(2, 2), Options { end: outside }) fails Refusal.outside(outside)
  expect outcome(rectangle(2, 2), Options { start: inside, end: inside }) fails :same_ends(_)
  expect checked_route([inside], Options { start: inside, end: inside, effort: 0 }).turns == 0
}

test "a region that's ruled out by its colors is refused with their counts" {
  expect reason(cells_in("###\n.#.")) == "no path can cover 3 dark and 1 light checkerboard cells"
  expect reason(rectangle(4, 4), Options { start: Cell(0, 0), end: Cell(3, 3) })
    == "no path from (0, 0) to (3, 3) can cover 8 dark and 8 light checkerboard cells"
}

test "a region with three dead ends is refused, be they cells or whole rooms" {
  expect reason(cells_in("####\n.#..\n.#.."))
    == "the route has too few free ends to stop in every dead end: (0, 0), (3, 0), (1, 2)"

  expect outcome(cells_in("##..##\n######\n..#...\n..#...\n..##..\n..##..")) fails :dead_ends([
    _,
    _,
    _,
  ])
}

const round_floor = """
  ..####..
  .######.
  ########
  ########
  ########
  ########
  .######.
  ..####..
  """

test "a start beside two cells that it leaves as dead ends is refused" {
  expect reason(cells_in(round_floor), Options { start: Cell(2, 1), end: Cell(3, 3) })
    == "the given ends leave dead ends, and no route can cover them all: (2, 0), (1, 1)"
}

test "an end can leave dead ends just as a start can" {
  options = Options { start: Cell(3, 3), end: Cell(2, 1) }
  expect outcome(cells_in(round_floor), options) fails Refusal.dead_ends_left_by_ends([
    Cell(2, 0),
    Cell(1, 1),
  ])
}

test "the other end can serve one of those dead ends, if it's free or is put there" {
  (region, start, seed) = (cells_in(round_floor), Cell(2, 1), each(0..5))
  expect [Cell(2, 0), Cell(1, 1)].has(checked_route(region, Options { start }, seed).end())
  _ = checked_route(region, Options { start, end: Cell(1, 1) }, seed)
}

test "176 of the round floor's 676 pairs of ends with suitable colors are refused" {
  region = cells_in(round_floor)
  var refused = 0
  for start in region.filter(cell => (cell.x + cell.y) % 2 == 0) {
    for end in region.filter(cell => (cell.x + cell.y) % 2 == 1) {
      _ = checked_route(region, Options { start, end, reshaping_rounds: 0 }) catch _ {
        refused += 1
      }
    }
  }

  expect refused == 176
}

test "every dead end that the ends leave is named, even one that could be served" {
  corners: List<Cell> = [Cell(0, 0), Cell(2, 0), Cell(0, 3), Cell(2, 3)]
  options = Options { start: Cell(1, 0), end: Cell(1, 3) }
  expect outcome(rectangle(3, 4), options) fails Refusal.dead_ends_left_by_ends(corners)
}

test "ends that cut the floor apart are refused, but not those that leave one piece or none" {
  passage = rectangle(6, 2)
  expect outcome(passage, Options { start: Cell(2, 0), end: Cell(2, 1) }) fails :cut_off_by_ends(
    Cell { x: 0 | 1, .. },
    Cell { x: 3..=5, .. },
  )

  expect checked_route(passage, Options { start: Cell(0, 0), end: Cell(0, 1) }).turns == 2
  _ = checked_route(rectangle(2, 1), Options { start: Cell(0, 0), end: Cell(1, 0) })
}

test "ends that wall in a corner are refused with no effort, unless the colors refuse them first" {
  options = Options { start: Cell(1, 0), end: Cell(0, 1), effort: 0 }
  region = rectangle(300, 300).filter(cell => cell != Cell(299, 299))
  expect outcome(region, options) fails :cut_off_by_ends(Cell { x: 0, y: 0 }, _)
  expect reason(rectangle(4, 4), options)
    == "no path from (1, 0) to (0, 1) can cover 8 dark and 8 light checkerboard cells"
}

test "a room's own colors can rule out a region" {
  expect reason(cells_in("###..\n.####"), Options { start: Cell(0, 0) })
    == "no path from (1, 0) to (2, 1) can cover 2 dark and 2 light checkerboard cells"
}

test "rooms that are joined by narrow corridors are covered" {
  region = cells_in("""
    #####..####..###
    ###########..###
    #####..####..###
    #####..#########
    """)

  _ = checked_route(region, Options { start: each(none, some(Cell(0, 0))) }, each(0..10))
}

// The cells of a rectangle that are picked by the bits of a number.
fn shape(width: Size, height: Size, bits: Int) -> List<Cell> {
  rectangle(width, height).filter(cell => ((bits >> (cell.y * width + cell.x)) & 1) == 1)
}

// Expects a refusal exactly if the model has grounds for one, and then a true reason on the first
// of those grounds. Returns the ground.
fn expect_right_reason(region: [Cell], options: Options, seed: Int) -> Ground? {
  request = reasons.Request { region, options }
  ground = request.first_ground()
  _ = outcome(region, Options { ..options, effort: 0 }, seed) catch refused {
    expect ground is some(first) and request.is_reason(refused, first)
    return ground
  }

  expect ground is none
  none
}

// Expects a route if there's one to find. Otherwise it expects a refusal, or an incomplete path if
// neither colors nor dead ends rule the request out.
fn expect_model_agrees(region: [Cell], options: Options, seed: Int) {
  _ = expect_right_reason(region, options, seed)
  if model.has_route(region, options) {
    _ = checked_route(region, options, seed)
  } else {
    found = outcome(region, Options { ..options, effort: 300 }, seed) catch _ { return }
    expect found is :incomplete(path) and model.is_path_in(path.cells, region)
    expect not model.is_plainly_impossible(region, options)
  }
}

test "each shape within 4 by 3 gets a route exactly if it has one" {
  for bits in 0..1 << 12 { expect_model_agrees(shape(4, 3, bits), Options {}, bits) }
}

test "each shape within 3 by 3 gets a route between any ends exactly if it has one" {
  for bits in 0..1 << 9 {
    region = shape(3, 3, bits)
    ends = region.map(cell => some(cell)) + [none]
    for start in ends {
      for end in ends { expect_model_agrees(region, Options { start, end }, bits) }
    }
  }
}

test "a route uses its links, however often and whichever way round they're given" {
  bend = [Cell(2, 2), Cell(3, 2), Cell(3, 3), Cell(3, 4)]
  links = steps_of(bend) + steps_of(bend.reversed()) + steps_of([Cell(5, 4), Cell(5, 5)])
  _ = checked_route(
    rectangle(6, 6),
    Options { links, end: each(none, some(Cell(5, 5))) },
    each(0..10),
  )
}

test "links that no route could use are refused" {
  (a, b, c, d) = (Cell(0, 0), Cell(1, 0), Cell(1, 1), Cell(0, 1))
  region = rectangle(4, 4)
  expect reason(region, Options { links: [(a, Cell(-1, 0))] }) == "(-1, 0) isn't in the region"
  expect outcome(region, Options { links: [(a, c)] }) fails Refusal.not_neighbors(a, c)
  expect outcome(region, Options { links: [(a, a)] }) fails Refusal.not_neighbors(a, a)
  expect outcome(region, Options { links: steps_of([a, b, c, d, a]) }) fails Refusal.link_loop(d, a)
  expect outcome(region, Options {
    links: steps_of([a, b, c]),
    start: b,
  }) fails Refusal.too_many_links(b)

  expect outcome(region, Options {
    links: [(b, a), (b, c), (b, Cell(2, 0))],
  }) fails Refusal.too_many_links(b)

  expect reason(region, Options { links: [(a, b)], start: a, end: b })
    == "the links cut (0, 0) off from (2, 0)"
}

test "links can't lead straight from a room's entry to its exit" {
  region = cells_in("####\n.##.")
  expect outcome(region, Options { links: [(Cell(1, 0), Cell(2, 0))] }) fails :cut_off_by_links(
    _, _,
  )

  options = Options { start: Cell(0, 0), links: [(Cell(1, 0), Cell(2, 0))] }
  expect outcome(region, options) fails :cut_off_by_links(Cell { x: 1, y: 0 }, Cell { y: 1, .. })
}

test "a route is found even if it has to begin with an unlikely step" {
  links = steps_of([Cell(0, 0), Cell(0, 1), Cell(1, 1)])
    + [(Cell(2, 0), Cell(3, 0)), (Cell(2, 2), Cell(2, 3))]
  _ = checked_route(rectangle(4, 4), Options { start: Cell(1, 2), links }, each(0..10))
}

test "a route is found even if the search begins at a cell where none ends" {
  links = steps_of([Cell(0, 1), Cell(0, 2)]) + steps_of([Cell(2, 0), Cell(2, 1), Cell(2, 2)])
  _ = checked_route(cells_in("###\n#.#\n###\n###"), Options { links }, each(0..10))
}

test "a route is found even if the search sets off the wrong way along a passage" {
  _ = checked_route(
    rectangle(500, 2),
    Options { start: Cell(125, 0), end: Cell(375, 1) },
    each(0..10),
  )
}

test "random small requests get a route exactly if they have one" {
  var rng = random.new(each(0..8))
  for _ in 0..500 {
    region = rectangle(4, 4).filter(_ => rng.chance(0.85))
    var links = List<(Cell, Cell)>()
    for a in region {
      for b in [Cell(a.x + 1, a.y), Cell(a.x, a.y + 1)] {
        if region.has(b) and rng.chance(0.15) { links.push((a, b)) }
      }
    }

    start = if rng.chance(0.5) { rng.choice(region) } else { none }
    end = if rng.chance(0.5) { rng.choice(region) } else { none }
    expect_model_agrees(region, Options { start, end, links }, rng.below(1000))
  }
}

// A region of overlapping blocks, which has more rooms and doors than scattered holes would make.
fn random_blocks(edit rng: random.Rng) -> List<Cell> {
  var region = Set<Cell>(), corner = Cell(0, 0)
  for _ in 0..rng.between(1, 6) {
    block = rectangle(rng.between(1, 3), rng.between(1, 3))
      .map(cell => Cell(corner.x + cell.x, corner.y + cell.y))

    region.extend(block)
    joint = block[rng.below(block.size)]
    corner = Cell(joint.x + rng.between(-1, 1), joint.y + rng.between(0, 1))
  }

  region.keys()
}

// Options that now and then name a cell outside the region, or link two that aren't neighbors.
fn careless_options(region: [Cell], edit rng: random.Rng) -> Options {
  cells = if rng.chance(0.1) { region + [Cell(-9, 0), Cell(0, -1)] } else { copy region }
  density = rng.float() * 0.3
  var links = List<(Cell, Cell)>()
  for a in cells {
    for b in cells {
      if rng.chance(if model.touch(a, b) { density / 2.0 } else { 0.0002 }) { links.push((a, b)) }
    }
  }

  rng.shuffle(edit links)
  Options {
    start: if rng.chance(0.3) { rng.choice(cells) } else { none },
    end: if rng.chance(0.3) { rng.choice(cells) } else { none },
    links,
  }
}

test "a careless request is refused for a true reason, and the first that applies" {
  var rng = random.new(0), seen = Set<Ground?>()
  for seed in 0..6000 {
    region = random_blocks(edit rng)
    seen.add(expect_right_reason(region, careless_options(region, edit rng), seed))
  }

  expect seen.has(none) and Ground.all.all(ground => seen.has(ground))
}

// Most careless requests are refused before it comes to what their ends leave.
test "every choice of ends on a drawn floor is refused just if the model says so" {
  var rng = random.new(each(0..4)), seen = Set<Ground?>()
  for _ in 0..10 {
    floor = rectangle(rng.between(3, 5), 4)
    region = checked_route(floor, seed: rng.below(1_000_000)).cells[rng.below(4)..]
    links = steps_of(region).filter(_ => rng.chance(0.15))
    ends = region.map(cell => some(cell)) + [none]
    for start in ends {
      for end in ends {
        seen.add(expect_right_reason(region, Options { start, end, links }, 0))
      }
    }
  }

  expect seen.has(none) and seen.has(:pieces_left) and seen.has(:dead_ends_left)
}

// Random links seldom run from one door of a room to the other.
test "each choice of links in a room between two doors gets a route or the right reason" {
  (region, room) = (cells_in("####.\n.####"), cells_in(".###\n.###"))
  steps =
    room.flat_map(a => room.filter(b => a.is_beside(b) and a.x + a.y < b.x + b.y).map(b => (a, b)))
  ends = each(Options {}, Options { start: Cell(4, 1) }, Options { end: Cell(4, 1) })
  for bits in 0..1 << steps.size {
    links = steps.filter(step => steps.find(step) is some(at) and ((bits >> at) & 1) == 1)
    expect_model_agrees(region, Options { ..ends, links }, bits)
  }
}

test "a route gets the twistiness that's wanted, even with both ends fixed" {
  twistiness = each(25, 50, 75)
  ends = each(Options {}, Options { start: Cell(0, 0), end: Cell(0, 5) })

  // There are 100 cells between the ends, so a percent is a turn.
  expect checked_route(rectangle(17, 6), Options { ..ends, twistiness }, each(0..3)).turns
    == twistiness
}

test "a twistiness is rounded to the nearest turn, and a half is rounded up" {
  // There are 34 cells between the ends, so these come to 13.26, 13.6, 16.32, 16.66 and 25.5.
  (twistiness, turns) = each((39, 13), (40, 14), (48, 16), (49, 17), (75, 26))
  expect checked_route(rectangle(6, 6), Options { twistiness }).turns == turns
}

// The steps of a path, each from its lesser cell to its greater.
fn undirected_steps(path: Path) -> Set<(Cell, Cell)> {
  Set.of(steps_of(path.cells).map(((a, b)) => if a.x + a.y < b.x + b.y { (a, b) } else { (b, a) }))
}

test "a route is stirred even if it has no twistiness, or has that already" {
  (region, seed) = (rectangle(17, 6), each(0..5))
  ends = each(Options {}, Options { start: Cell(0, 0), end: Cell(0, 5) })
  grown = checked_route(region, Options { ..ends, reshaping_rounds: 0 }, seed)
  twistiness = each(none, Percent.of(grown.turns))
  stirred = checked_route(region, Options { ..ends, twistiness }, seed)
  expect undirected_steps(stirred).difference(undirected_steps(grown)).size >= 10
}

test "stirring moves each end that's free" {
  ends = each(Options {}, Options { start: Cell(0, 0) }, Options { end: Cell(0, 0) })
  var starts_moved = 0, ends_moved = 0
  for seed in 0..20 {
    grown = checked_route(rectangle(8, 8), Options { ..ends, reshaping_rounds: 0 }, seed)
    stirred = checked_route(rectangle(8, 8), ends, seed)
    starts_moved += Int(stirred.start() != grown.start())
    ends_moved += Int(stirred.end() != grown.end())
  }

  expect (ends.start is not none or starts_moved >= 10)
    and (ends.end is not none or ends_moved >= 10)
}

test "stirring moves the ends even where that means reversing a very long route" {
  // Each end move on a ring spans all but one of its 604 cells.
  ring = rectangle(301, 3).filter(cell => cell.y != 1 or cell.x % 300 == 0)
  moved = List.filled_by(5, seed => seed).count(seed => {
    checked_route(ring, seed: seed) != checked_route(ring, Options { reshaping_rounds: 0 }, seed)
  })

  expect moved >= 3
}

test "a route with free ends may start in either dead end" {
  starts = List.filled_by(20, seed => checked_route(rectangle(5, 1), seed: seed).start())
  expect Set.of(starts) == Set.of([Cell(0, 0), Cell(4, 0)])
}

test "with no twistiness, about 55 to 60 cells in 100 are turns" {
  turns = List.filled_by(10, seed => checked_route(rectangle(20, 20), seed: seed).turns).sum()
  expect 55 <= 100 * turns / (10 * 398) <= 60
}

test "a route gets its twistiness even if it's long enough for some moves to be passed over" {
  expect checked_route(rectangle(167, 6), Options { twistiness: 60 }).turns == 600
}

test "a twistiness that's out of reach gets close to the limit" {
  // A route over an 8 by 8 square has from 14 to 56 turns.
  seed = each(0..3)
  expect checked_route(rectangle(8, 8), Options { twistiness: 0 }, seed).turns == 14
  expect checked_route(rectangle(8, 8), Options { twistiness: 100 }, seed).turns >= 52

  // A route between these corners crosses from each column to the next in an odd number of the six
  // rows, so it has to run vertically in every column, which takes 32 turns.
  options = Options { start: Cell(0, 0), end: Cell(16, 5), twistiness: 25 }
  expect checked_route(rectangle(17, 6), options, seed).turns == 32
}

test "reshaping never leaves a route further from its twistiness" {
  (twistiness, seed) = (each(0, 30, 100), each(0..5))
  grown = checked_route(rectangle(17, 6), Options { twistiness, reshaping_rounds: 0 }, seed)
  reshaped =
    checked_route(rectangle(17, 6), Options { twistiness, reshaping_rounds: each(1, 3) }, seed)
  expect (reshaped.turns - twistiness).abs() <= (grown.turns - twistiness).abs()
}

test "reshaping uses no effort, and leaves a partial path alone" {
  // Two rows are covered without a wrong step if they're begun at a corner.
  (region, start) = (rectangle(20, 2), Cell(0, 0))
  expect checked_route(region, Options { start, twistiness: 50, effort: 39 }).turns == 19

  short = Options { start, effort: 30 }
  expect outcome(region, Options { ..short, twistiness: each(0, 100) })
    == outcome(region, Options { ..short, reshaping_rounds: 0 })
}

test "a route can be regrown around a part that's kept" {
  (region, seed) = (rectangle(12, 12), each(0..5))
  first = checked_route(region, seed: seed)
  links = steps_of(first.cells).filter(((a, b)) => a.x < 6 and b.x < 6)
  expect checked_route(region, Options { links, twistiness: 70 }, seed + 100) != first
}

test "a search that can't succeed stops, and gives the longest path that it found" {
  // No route joins these ends, though no reason rules them out. A path that saves the end for last
  // can cover all but one of the other 17 cells.
  (region, options) =
    (rectangle(6, 3), Options { start: Cell(1, 0), end: Cell(4, 0), effort: 5000 })
  expect not model.has_route(region, options)
  expect outcome(region, options, each(0..5)) is :incomplete(path)
    and path.start() == Cell(1, 0)
    and path.cells.size == 16
}

test "the longest path is given whichever move the effort runs out on" {
  // The same search is cut short at each point, after it has had time to find its 16 cells.
  for effort in 2000..3500 {
    options = Options { start: Cell(1, 0), end: Cell(4, 0), effort }
    expect outcome(rectangle(6, 3), options) is :incomplete(path) and path.cells.size == 16
  }
}

test "a request that's drawn from a real route is never refused, and is solved" {
  var rng = random.new(each(0..4))
  for seed in 0..100 {
    whole = checked_route(rectangle(8, 8), Options { reshaping_rounds: 40 }, rng.below(1_000_000))
    region = whole.cells[..rng.between(2, 64)]
    density = rng.float()
    options = Options {
      start: if rng.chance(0.5) { region.first() } else { none },
      end: if rng.chance(0.5) { region.last() } else { none },
      links: steps_of(region).filter(_ => rng.chance(density)),
      twistiness: rng.between(0, 100),
      reshaping_rounds: 40,
    }

    _ = checked_route(region, options, seed)
  }
}

// A hole and a few links leave the tip little room to bite its way out of a bad beginning.
test "every seed solves a small floor with a hole, whichever of a route's ends and links it has" {
  var rng = random.new(each(0..4))
  for _ in 0..500 {
    (width, height) = (rng.between(3, 4), 4)
    hole = Cell(rng.between(1, width - 2), rng.between(1, height - 2))
    region = rectangle(width, height).filter(cell => cell != hole)
    known = checked_route(region, Options { reshaping_rounds: 8 }, rng.below(1_000_000))
    options = Options {
      start: if rng.chance(0.2) { known.start() } else { none },
      end: if rng.chance(0.2) { known.end() } else { none },
      links: steps_of(known.cells).filter(_ => rng.chance(0.4)),
      reshaping_rounds: 0,
    }

    for seed in 0..5 { _ = checked_route(region, options, seed) }
  }
}

test "every seed solves a long passage, wherever along it a route's ends are" {
  var rng = random.new(each(0..4))
  for _ in 0..10 {
    region = rectangle(2 * rng.between(100, 250), rng.between(2, 4))
    known = checked_route(region, Options { start: rng.choice(region) }, rng.below(1_000_000))
    options = Options { start: known.start(), end: known.end(), reshaping_rounds: 0 }
    for seed in 0..3 { _ = checked_route(region, options, seed) }
  }
}

test "a floor that has to be woven gets its ends and links, whichever of them are given" {
  region = each(octagon(24, 9), ring_of_rooms(3, 7, [0]), cells_in(large_passages))
  var rng = random.new(0)
  for seed in 0..12 {
    known = checked_route(region, Options { reshaping_rounds: 8 }, seed)
    options = Options {
      start: if seed % 2 == 0 { known.start() } else { none },
      end: if seed % 4 < 2 { known.end() } else { none },
      links: steps_of(known.cells).filter(_ => rng.chance(0.2 * F64(seed / 4))),
      reshaping_rounds: 0,
    }

    _ = checked_route(region, options, seed + 100)
  }
}

test "woven routes vary with the seed alone, and get their twistiness" {
  (region, options) = (ring_of_rooms(3, 7, [0]), Options { reshaping_rounds: 0 })
  expect checked_route(region, options) == checked_route(region.reversed() + region, options)
  expect Set.of(List.filled_by(10, seed => copy checked_route(region, options, seed).cells)).size
    == 10

  // There are 398 cells between the ends.
  expect checked_route(region, Options { twistiness: 50 }, each(0..3)).turns == 199
}

test "wherever effort runs out on a floor that has to be woven, the path begins at the start" {
  (region, start) = (cells_in(large_passages), Cell(9, 14))
  var completed = Set<Bool>()
  for effort in 0..20_000 by 97 {
    options = Options { start, effort, reshaping_rounds: 0 }
    found = outcome(region, options)
    match found {
      :complete(path) => expect model.is_route(path.cells, region, options)
      :incomplete(path) => expect model.is_path_in(path.cells, region) and path.start() == start
    }

    completed.add(found is :complete(_))
  }

  expect completed.size == 2
}

test "an octagon is still incomplete with little effort, and refused if its colors rule it out" {
  expect outcome(octagon(60, 18), Options { effort: 10 }) is :incomplete(_)
  expect reason(octagon(31, 10)) == "no path can cover 381 dark and 360 light checkerboard cells"
}

test "a passage with links is incomplete with little effort, and its path begins at the start" {
  (start, links) = (Cell(80, 1), [down_from(49, 0), right_from(86, 1)])
  expect outcome(rectangle(100, 2), Options { start, links, effort: 10 }, each(0..5))
      is :incomplete(path)
    and path.start() == start
}

test "a region has to be in one piece" {
  expect outcome([]) fails :no_cells
  expect outcome(cells_in("#.\n.#")) fails Refusal.disconnected(Cell(0, 0), Cell(1, 1))
}
