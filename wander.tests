import ./model

fn outcome(region: [Cell], options: Options = Options {}, seed: Int = 0) -> Outcome {
  var rng = random.new(seed)
  grow(region, edit rng, options)
}

// Grows a route, and expects it to be complete and right.
fn route(region: [Cell], options: Options = Options {}, seed: Int = 0) -> Path {
  :complete(path) = outcome(region, options, seed) else panic("the route is incomplete")
  expect model.is_route(path.cells, region, options)
  path
}

test "every small rectangle is covered" {
  _ = route(rectangle(each(1..=9), each(1..=9)), seed: each(0..3))
}

test "a region may lie anywhere on the grid" {
  (left, top) = (Int.max_value() - 3, Int.min_value())
  _ = route(rectangle(4, 4).map(cell => Cell(left + cell.x, top + cell.y)))
}

test "the random numbers choose the route, and the order of the cells doesn't" {
  region = rectangle(8, 8)
  expect route(region, seed: 1) == route(region.reversed() + region, seed: 1)
  expect Set.of(List.filled_by(20, seed => copy route(region, seed: seed).cells)).size == 20
}

test "running out of effort gives a partial path that's marked incomplete" {
  region = rectangle(10, 10)
  effort = each(0, 1, 50)
  expect outcome(region, Options { effort }) is :incomplete(path)
    and model.is_path_in(path.cells, region)
    and effort / 2 < path.cells.size <= effort + 1
}

test "a route starts and ends where it's asked to" {
  start = each(none, some(Cell(0, 0)), some(Cell(3, 3)))
  end = each(none, some(Cell(1, 0)), some(Cell(7, 4)))
  _ = route(rectangle(8, 6), Options { start, end }, each(0..5))
}

test "a partial path begins at the start" {
  options = Options { start: Cell(4, 4), end: Cell(0, 1), effort: each(0, 30, 98) }
  expect outcome(rectangle(10, 10), options) is :incomplete(path) and path.start() == Cell(4, 4)
}

test "the ends have to be in the region, and differ unless it's one cell" {
  (inside, outside) = (Cell(0, 0), Cell(2, 0))
  expect outcome(rectangle(2, 2), Options { start: outside }) fails Refusal.outside(outside)
  expect outcome(rectangle(2, 2), Options { end: outside }) fails Refusal.outside(outside)
  expect outcome(rectangle(2, 2), Options { start: inside, end: inside }) fails :same_ends(_)
  expect route([inside], Options { start: inside, end: inside, effort: 0 }).turns == 0
}

// The words of the refusal that a request gets.
fn reason(region: [Cell], options: Options = Options {}) -> Text {
  _ = outcome(region, options) catch refused { return "{refused}" }
  "not refused"
}

test "a region that's ruled out by its colors is refused with their counts" {
  expect reason(cells_in("###\n.#.")) == "no path can cover 3 dark and 1 light checkerboard cells"
  expect reason(rectangle(4, 4), Options { start: Cell(0, 0), end: Cell(3, 3) })
    == "no path from (0, 0) to (3, 3) can cover 8 dark and 8 light checkerboard cells"
}

test "a region has to be in one piece" {
  expect outcome([]) fails :no_cells
  expect outcome(cells_in("#.\n.#")) fails Refusal.disconnected(Cell(0, 0), Cell(1, 1))
}

test "a picture's columns are counted in characters" {
  expect cells_in("·#\n##\n") == [Cell(1, 0), Cell(0, 1), Cell(1, 1)]
  expect cells_in("#o", 'o') == [Cell(1, 0)]
}

expect rectangle(0, 3).is_empty()
