// Grows a route: it looks for refusals, covers the floor, and then reshapes what it found.
part of wander

pub type Percent = Int where 0 <= it <= 100

pub data Options {
  start: Cell? = none,
  end: Cell? = none,
  // Pairs of neighbors that the route has to step between, in either direction.
  links: List<(Cell, Cell)> = [],
  // The share of the cells between the two ends at which the route should turn. It's a wish: the
  // region may not allow it, and `Path.turns` says what came of it.
  twistiness: Percent? = none,
  // How long to search, in units that each take about as long as one step. With none, it's
  // `default_effort` for the region's size.
  effort: Size? = none,
  // How long to reshape a route once it's complete. A round tries one move for each cell.
  reshaping_rounds: Size = 400,
}

pub type Outcome =
  | complete(Path)
  | incomplete(Path)  // Effort ran out. There may be no route, or more effort may find one.

spec fn Outcome.path(self) -> Path {
  match self {
    :complete(path) | :incomplete(path) => path
  }
}

// Grows a random route that visits each cell of the region once.
pub fn grow(region: [Cell], edit rng: random.Rng, options: Options = Options {}) -> Outcome
    fails Refusal uses nothing {
  claim if succeeds {
    every cell in result.path().cells { region.has(cell) }
  }

  claim if succeeds and result is :complete(route) {
    every cell in region { route.cells.has(cell) }
  }

  claim if succeeds and result is :complete(route) { obeys(route.cells, options) }

  // A path that's marked incomplete really misses a cell, and still begins at the start.
  claim if succeeds and result is :incomplete(path) {
    (any cell in region { not path.cells.has(cell) })
      and (options.start is none or options.start == path.cells[0])
  }

  // What it calls complete is a route, and it refuses no request that has one.
  claim if succeeds and result is :complete(route) { is_route(route.cells, region, options) }
  claim if fails {
    every route: List<Cell> { not is_route(route, region, options) }
  }

  // It searches once, with the effort that it was given, and only gives up if that's spent.
  claim search.cover.calls.size <= 1
  claim before search.cover(searched, _, given, _) {
    given == (options.effort else default_effort(searched.size()))
  }

  claim if succeeds and result is :incomplete(_) {
    last search.cover returned attempt and attempt.effort_left <= 0
  }

  // It has really done that much work by then, whatever the search says that it has left.
  claim if succeeds and result is :incomplete(_) {
    last search.cover returned attempt
      and attempt.work.worth >= (options.effort else default_effort(attempt.trail.floor.size()))
  }

  // A complete route has been reshaped for the rounds, and toward the twistiness, that were given.
  claim if succeeds and result is :complete(_) { reshape.reshape returned _ }
  claim before reshape.reshape(grown, goal, rounds, _) {
    rounds == options.reshaping_rounds and aims_for(goal, options.twistiness, grown.order.size)
  }

  var floor = Floor(region)
  prove every route: List<Cell> {
    if is_route(route, region, options) {
      any tour: Tour { floor.allows(tour) and tour_obeys(tour, floor, options) }
    }
  } by {
    tour_of(route, floor, options)
  }

  parts = refuse_or_plan(edit floor, options, edit rng)
  effort = options.effort else default_effort(floor.size())
  var trail = search.cover(floor, parts, effort, edit rng).trail
  if trail.size() < floor.size() { return :incomplete(trail.path()) }

  reshape.reshape(edit trail, options.goal(floor.size()), options.reshaping_rounds, edit rng)
  route = trail.path()
  if not meets_options(route, options) { panic("the search ignored an option") }
  :complete(route)
}

fn Options.goal(self, cell_count: Size) -> reshape.Goal {
  claim result.free_ends.has(:head) == (@start is none)
  claim result.free_ends.has(:tip) == (@end is none)
  claim aims_for(result, @twistiness, cell_count)

  var free_ends = List<End>()
  if @start is none { free_ends.push(:head) }
  if @end is none { free_ends.push(:tip) }

  inner_cells = max(cell_count - 2, 0)
  reshape.Goal { turns: @twistiness.map(percent => (inner_cells * percent + 50) / 100), free_ends }
}

// The goal is less than half a turn below the exact share, and at most half a turn above it.
spec fn aims_for(goal: reshape.Goal, twistiness: Percent?, cell_count: Int) -> Bool {
  percent = twistiness else return goal.turns is none
  goal.turns is some(turns) and -50 < 100 * turns - percent * max(cell_count - 2, 0) <= 50
}

// A route is a path over just the cells of the region, with the ends and links that were asked for.
spec fn is_route(route: [Cell], region: [Cell], options: Options) -> Bool {
  path.is_path(route)
    and (every cell: Cell { route.has(cell) == region.has(cell) })
    and obeys(route, options)
}

// The same as `obeys`, of a tour.
spec fn tour_obeys(tour: Tour, floor: Floor, options: Options) -> Bool {
  tour.size() == floor.cells.size
    and (options.start is none or options.start == floor.cells[tour.order[0]])
    and (options.end is none or options.end == floor.cells[tour.order[tour.size() - 1]])
    and options.links.all(link => floor.is_used(link, tour))
}

proof fn tour_of(route: [Cell], floor: Floor, options: Options) {
  require is_route(route, floor.cells, options)
  claim any tour: Tour { tour.walks(floor.cells) and tour_obeys(tour, floor, options) }

  path_is_tour(route, floor.cells)
}

// Whether a route has the ends and links that were asked for.
spec fn obeys(route: [Cell], options: Options) -> Bool {
  (options.start is none or options.start == route.first())
    and (options.end is none or options.end == route.last())
    and every link in options.links { steps_between(route, link.0, link.1) }
}

spec fn steps_between(route: [Cell], a: Cell, b: Cell) -> Bool {
  any at in 1..route.size {
    (route[at - 1] == a and route[at] == b) or (route[at - 1] == b and route[at] == a)
  }
}

fn meets_options(route: Path, options: Options) -> Bool {
  claim result == obeys(route.cells, options)

  if options.start is some(start) and route.start() != start { return false }
  if options.end is some(end) and route.end() != end { return false }

  var unused = Set.of(options.links)
  for at in 1..route.cells.size {
    invariant every link: (Cell, Cell) {
      unused.has(link)
        == (options.links.has(link) and not steps_between(route.cells[..at], link.0, link.1))
    }

    _ = unused.swap_remove((route.cells[at - 1], route.cells[at]))
    _ = unused.swap_remove((route.cells[at], route.cells[at - 1]))
  }

  unused.is_empty()
}

// 5 million, and 1,000 for each cell, up to the most that a Size can hold.
pub fn default_effort(cell_count: Size) -> Size {
  claim never panics

  scaled_effort(cell_count, base: 5_000_000, per_cell: 1000)
}
