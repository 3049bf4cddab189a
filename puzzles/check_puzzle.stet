// Checks how many answers a puzzle has.
part of wander

pub type Verdict =
  | no_answer
  | one_answer(Path)
  | several_answers(Path, Path)  // Two of them.
  | undecided                    // Effort ran out.

// Says whether a puzzle has no answer, one or several. `effort` is in the same units as for `grow`.
// With none, it's `default_checking_effort` for the region's size.
pub fn check_puzzle(puzzle: Puzzle, effort: Size? = none) -> Verdict fails BadClue | Refusal
    uses nothing {
  // Whatever it says of the answers is true.
  claim if fails or result is :no_answer {
    every route: List<Cell> { not is_answer(route, puzzle) }
  }

  claim if succeeds and result is :one_answer(only) {
    is_answer(only.cells, puzzle) and every route: List<Cell> {
      if is_answer(route, puzzle) { route == only.cells }
    }
  }

  claim if succeeds and result is :several_answers(a, b) {
    is_answer(a.cells, puzzle) and is_answer(b.cells, puzzle) and a.cells != b.cells
  }

  // It makes one board, with the effort that it was given, and is undecided only if that's spent.
  claim Board.new.calls.size <= 1
  claim before Board.new(searched, _, allowed) {
    allowed == (effort else default_checking_effort(searched.size()))
  }

  claim if succeeds and result is :undecided {
    last Board.new returned none or last Solver.find_other returned :out_of_effort
  }

  var floor = Floor(puzzle.region)
  given = refuse_or_place_clues(edit floor, puzzle)
  board = Board.new(floor, given, effort else default_checking_effort(floor.size()))
    else return :undecided

  var solver = Solver(board)
  first = match solver.find_other([]) {
    :answer(order) => order
    :no_other => return :no_answer
    :out_of_effort => return :undecided
  }

  match solver.find_other(first) {
    :answer(second) =>
      :several_answers(confirmed(first, floor, puzzle), confirmed(second, floor, puzzle))
    :no_other => :one_answer(confirmed(first, floor, puzzle))
    :out_of_effort => :undecided
  }
}

// Refuses a bad clue, and then whatever `grow` would. Otherwise it records the puzzle's links on a
// new floor, and returns the cell that a clue puts at each place.
fn refuse_or_place_clues(edit floor: Floor, puzzle: Puzzle) -> List<Int?> fails BadClue | Refusal {
  proved require floor.is_made_of(puzzle.region)
  proved require every tour: Tour {
    if tour.walks(floor.cells) { floor.allows(tour) }
  }

  claim floor.cells == old floor.cells
  claim every route: List<Cell> {
    if is_answer(route, puzzle) {
      succeeds and any tour: Tour {
        floor.allows(tour) and tour.meets(result) and tour.cells_of(floor.cells) == route
      }
    }
  }

  prove every route: List<Cell> {
    if is_answer(route, puzzle) {
      any tour: Tour {
        solves(tour, floor, puzzle) and tour.cells_of(floor.cells) == route
      }
    }
  } by {
    tour_of_answer(route, floor, puzzle)
  }

  given = given_cells(puzzle.clues, floor)
  options = Options {
    start: given.first()?.map(cell => floor.cells[cell]),
    end: given.last()?.map(cell => floor.cells[cell]),
    links: in_reading_order(puzzle.links),
  }

  prove every tour: Tour {
    if solves(tour, floor, puzzle) { tour.meets(given) and tour_obeys(tour, floor, options) }
  }

  // The seed only picks which way round a part is named.
  var rng = random.new(0)
  _ = refuse_or_plan(edit floor, options, edit rng)
  given
}

// Makes a path of an answer that the solver has found, and makes sure that it is one.
fn confirmed(order: [Int], floor: Floor, puzzle: Puzzle) -> Path {
  proved require floor.is_made_of(puzzle.region)
  claim is_answer(result.cells, puzzle)
  claim result.cells.size == order.size
    and every place, cell in order { floor.cells.get(cell) == result.cells[place] }

  var trail = Trail(floor)
  for place, cell in order {
    invariant trail.order == order[..place]

    trail.step_to(cell)
  }

  route = trail.path()
  is_right = trail.size() == floor.size()
    and meets_options(route, Options { links: puzzle.links })
    and puzzle.clues.all(clue => route.cells.get(clue.number - 1) == clue.cell)

  if not is_right { panic("the solver ignored some of the puzzle") }
  route
}

// 80 million, and 200 for each cell, up to the most that a Size can hold. That's more than the
// default for setting, since a check has to work out at once what setting found a clue at a time.
pub fn default_checking_effort(cell_count: Size) -> Size {
  claim never panics

  scaled_effort(cell_count, base: 80_000_000, per_cell: 200)
}

// An answer is a path over just the cells of the region that uses every link and has every clue.
spec fn is_answer(route: [Cell], puzzle: Puzzle) -> Bool {
  covers(route, puzzle.region, puzzle.links) and every clue in puzzle.clues { clue.is_on(route) }
}

spec fn covers(route: [Cell], region: [Cell], links: [(Cell, Cell)]) -> Bool {
  path.is_path(route)
    and (every cell: Cell { route.has(cell) == region.has(cell) })
    and every link in links { steps_between(route, link.0, link.1) }
}

// The same as `is_answer`, of a tour.
spec fn solves(tour: Tour, floor: Floor, puzzle: Puzzle) -> Bool {
  tour.walks(floor.cells)
    and puzzle.links.all(link => floor.is_used(link, tour))
    and every clue in puzzle.clues {
      1 <= clue.number <= tour.size() and floor.cells[tour.order[clue.number - 1]] == clue.cell
    }
}

proof fn tour_of_answer(route: [Cell], floor: Floor, puzzle: Puzzle) {
  require is_answer(route, puzzle), floor.is_made_of(puzzle.region)
  claim any tour: Tour {
    solves(tour, floor, puzzle) and tour.cells_of(floor.cells) == route
  }

  path_is_tour(route, floor.cells)
}
