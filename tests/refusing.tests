// Each reason to refuse a request, in the order that they're given.
import wander { Cell, Options, Refusal, cells_in, rectangle }
import ./helpers/outcomes { checked_route, outcome, reason }
import ./helpers/routes { steps_of }

test "a region has to be in one piece" {
  expect outcome([]) fails :no_cells
  expect outcome(cells_in("#.\n.#")) fails Refusal.disconnected(Cell(0, 0), Cell(1, 1))
}

test "the ends have to be in the region, and differ unless it's one cell" {
  (inside, outside) = (Cell(0, 0), Cell(2, 0))
  expect outcome(rectangle(2, 2), Options { start: outside }) fails Refusal.outside(outside)
  expect outcome(rectangle(2, 2), Options { end: outside }) fails Refusal.outside(outside)
  expect outcome(rectangle(2, 2), Options { start: inside, end: inside }) fails :same_ends(_)
  expect checked_route([inside], Options { start: inside, end: inside, effort: 0 }).turns == 0
}

test "links that no route could use are refused" {
  (a, b, c, d) = (Cell(0, 0), Cell(1, 0), Cell(1, 1), Cell(0, 1))
  region = rectangle(4, 4)
  expect reason(region, Options { links: [(a, Cell(-1, 0))] }) == "(-1, 0) isn't in the region"
  expect outcome(region, Options { links: [(a, c)] }) fails Refusal.not_neighbors(a, c)
  expect outcome(region, Options { links: [(a, a)] }) fails Refusal.not_neighbors(a, a)
  expect outcome(region, Options { links: steps_of([a, b, c, d, a]) }) fails Refusal.link_loop(d, a)
  expect outcome(region, Options {
    links: steps_of([a, b, c]),
    start: b,
  }) fails Refusal.too_many_links(b)

  expect outcome(region, Options {
    links: [(b, a), (b, c), (b, Cell(2, 0))],
  }) fails Refusal.too_many_links(b)

  expect reason(region, Options { links: [(a, b)], start: a, end: b })
    == "the links cut (0, 0) off from (2, 0)"
}

test "a region that's ruled out by its colors is refused with their counts" {
  expect reason(cells_in("###\n.#.")) == "no path can cover 3 dark and 1 light checkerboard cells"
  expect reason(rectangle(4, 4), Options { start: Cell(0, 0), end: Cell(3, 3) })
    == "no path from (0, 0) to (3, 3) can cover 8 dark and 8 light checkerboard cells"
}

test "a region with three dead ends is refused, be they cells or whole rooms" {
  expect reason(cells_in("####\n.#..\n.#.."))
    == "the route has too few free ends to stop in every dead end: (0, 0), (3, 0), (1, 2)"

  expect outcome(cells_in("##..##\n######\n..#...\n..#...\n..##..\n..##..")) fails :dead_ends([
    _,
    _,
    _,
  ])
}

test "a part's own colors can rule out a region" {
  expect reason(cells_in("###..\n.####"), Options { start: Cell(0, 0) })
    == "no path from (1, 0) to (2, 1) can cover 2 dark and 2 light checkerboard cells"
}

test "links can't lead straight from a part's entry to its exit" {
  region = cells_in("####\n.##.")
  expect outcome(region, Options { links: [(Cell(1, 0), Cell(2, 0))] }) fails :cut_off_by_links(
    _, _,
  )

  options = Options { start: Cell(0, 0), links: [(Cell(1, 0), Cell(2, 0))] }
  expect outcome(region, options) fails :cut_off_by_links(Cell { x: 1, y: 0 }, Cell { y: 1, .. })
}

test "ends that cut the floor apart are refused, but not those that leave one piece or none" {
  passage = rectangle(6, 2)
  expect outcome(passage, Options { start: Cell(2, 0), end: Cell(2, 1) }) fails :cut_off_by_ends(
    Cell { x: 0 | 1, .. },
    Cell { x: 3..=5, .. },
  )

  expect checked_route(passage, Options { start: Cell(0, 0), end: Cell(0, 1) }).turns == 2
  _ = checked_route(rectangle(2, 1), Options { start: Cell(0, 0), end: Cell(1, 0) })
}

test "ends that wall in a corner are refused with no effort, unless the colors refuse them first" {
  options = Options { start: Cell(1, 0), end: Cell(0, 1), effort: 0 }
  region = rectangle(300, 300).filter(cell => cell != Cell(299, 299))
  expect outcome(region, options) fails :cut_off_by_ends(Cell { x: 0, y: 0 }, _)
  expect reason(rectangle(4, 4), options)
    == "no path from (1, 0) to (0, 1) can cover 8 dark and 8 light checkerboard cells"
}

const round_floor = """
  ..####..
  .######.
  ########
  ########
  ########
  ########
  .######.
  ..####..
  """

test "a start beside two cells that it leaves as dead ends is refused" {
  expect reason(cells_in(round_floor), Options { start: Cell(2, 1), end: Cell(3, 3) })
    == "the given ends leave dead ends, and no route can cover them all: (2, 0), (1, 1)"
}

test "an end can leave dead ends just as a start can" {
  options = Options { start: Cell(3, 3), end: Cell(2, 1) }
  expect outcome(cells_in(round_floor), options) fails Refusal.dead_ends_left_by_ends([
    Cell(2, 0),
    Cell(1, 1),
  ])
}

test "the other end can serve one of those dead ends, if it's free or is put there" {
  (region, start, seed) = (cells_in(round_floor), Cell(2, 1), each(0..5))
  expect [Cell(2, 0), Cell(1, 1)].has(checked_route(region, Options { start }, seed).end())
  _ = checked_route(region, Options { start, end: Cell(1, 1) }, seed)
}

test "176 of the round floor's 676 pairs of ends with suitable colors are refused" {
  region = cells_in(round_floor)
  var refused = 0
  for start in region.filter(cell => (cell.x + cell.y) % 2 == 0) {
    for end in region.filter(cell => (cell.x + cell.y) % 2 == 1) {
      _ = checked_route(region, Options { start, end, reshaping_rounds: 0 }) catch _ {
        refused += 1
      }
    }
  }

  expect refused == 176
}

test "every dead end that the ends leave is named, even one that could be served" {
  corners: List<Cell> = [Cell(0, 0), Cell(2, 0), Cell(0, 3), Cell(2, 3)]
  options = Options { start: Cell(1, 0), end: Cell(1, 3) }
  expect outcome(rectangle(3, 4), options) fails Refusal.dead_ends_left_by_ends(corners)
}
