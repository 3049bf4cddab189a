// Checks how many answers a puzzle has.
part of wander

pub type Verdict =
  | no_answer
  | one_answer(Path)
  | several_answers(Path, Path)  // Two of them.
  | undecided                    // Effort ran out.

// Says whether a puzzle has no answer, one or several. `effort` is in the same units as for `grow`.
// With none, it's `default_checking_effort` for the region's size.
pub fn check_puzzle(puzzle: Puzzle, effort: Size? = none) -> Verdict fails BadClue | Refusal
    uses nothing {
  var floor = Floor(puzzle.region)
  given = given_cells(puzzle.clues, floor)
  options = Options {
    start: given.first()?.map(cell => floor.cells[cell]),
    end: given.last()?.map(cell => floor.cells[cell]),
    links: in_reading_order(puzzle.links),
  }

  // These are the refusals that `grow` makes. The seed only picks which way round a room is named.
  var rng = random.new(0)
  (start, end) = apply_options(edit floor, options)
  _ = room.rooms_in_order(floor, start, end, edit rng)
  ends.check(floor, start, end)

  board = Board.new(floor, given, effort else default_checking_effort(floor.size()))
    else return :undecided

  var solver = Solver(board)
  first = match solver.find_other([]) {
    :answer(order) => order
    :no_other => return :no_answer
    :out_of_effort => return :undecided
  }

  match solver.find_other(first) {
    :answer(second) =>
      :several_answers(confirmed(first, floor, puzzle), confirmed(second, floor, puzzle))
    :no_other => :one_answer(confirmed(first, floor, puzzle))
    :out_of_effort => :undecided
  }
}

// Makes a path of an answer that the solver has found, and makes sure that it is one.
fn confirmed(order: [Int], floor: Floor, puzzle: Puzzle) -> Path {
  var trail = Trail(floor)
  for cell in order { trail.step_to(cell) }

  route = trail.path()
  is_answer = trail.size() == floor.size()
    and meets_options(route, Options { links: puzzle.links })
    and puzzle.clues.all(clue => route.cells.get(clue.number - 1) == clue.cell)

  if not is_answer { panic("the solver ignored a part of the puzzle") }
  route
}

// 40 million, and 200 for each cell, up to the most that a Size can hold. That's twice the default
// for setting, since a check has to work out again what setting found a clue at a time.
pub fn default_checking_effort(cell_count: Size) -> Size {
  claim never panics

  Size(min(40_000_000 + 200 * i128(cell_count), Size.largest()))
}
