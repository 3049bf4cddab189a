// Sets a puzzle whose only answer is a given path.
part of wander

pub data PuzzleOptions {
  shown_cells: List<Cell> = [],  // These cells' numbers are always among the clues.
  // Steps of the path to show, in either direction. With them, fewer clues may do.
  links: List<(Cell, Cell)> = [],
  // The fewest clues to show, counting `shown_cells`, or all of them if the path is shorter.
  clue_count: Size = 0,
  // In the same units as for `grow`. With none, it's `default_setting_effort` for the path's size.
  effort: Size? = none,
}

// Either way, the path is the puzzle's only answer.
pub type Setting =
  // It has just the count of clues that was asked for, or it needs each one that wasn't.
  | finished(Puzzle)
  | unfinished(Puzzle)  // Effort ran out, so it may have clues to spare.

pub type OffPath = cell(Cell) | link(Cell, Cell)

OffPath is Shown {
  fn text(self) -> Text {
    match self {
      :cell(cell) => "{cell} can't be shown, since it isn't on the path"
      :link(a, b) => "the link from {a} to {b} can't be shown, since it isn't a step of the path"
    }
  }
}

// Chooses clues at random, over the path's own cells, that leave the path as the only answer.
pub fn set_puzzle(
  path: Path,
  edit rng: random.Rng,
  options: PuzzleOptions = PuzzleOptions {},
) -> Setting fails OffPath uses nothing {
  is_insisted_on = places_to_show(path, options)
  var floor = Floor(path.cells)
  floor.require_links(options.links, none, none) catch _ { panic("the path uses these links") }

  var setter = Setter(floor, path, is_insisted_on, options)
  setter.show_enough(edit rng)
  setter.make_up_count(edit rng)
  setter.drop_spare_clues(edit rng)
  puzzle = setter.puzzle_with(setter.given())
  if setter.is_finished() { :finished(puzzle) } else { :unfinished(puzzle) }
}

// Flags the places of the cells that have to be shown, and refuses whatever is off the path.
fn places_to_show(path: Path, options: PuzzleOptions) -> List<Bool> fails OffPath {
  var places = Map<Cell, Int>()
  for place, cell in path.cells { places[cell] = place }

  var flags = List.filled(path.cells.size, false)
  for cell in options.shown_cells { flags[places.get(cell) else fail :cell(cell)] = true }
  for (a, b) in options.links {
    is_step = places.get(a) is some(from) and places.get(b) is some(to) and (from - to).abs() == 1
    if not is_step { fail :link(a, b) }
  }

  flags
}

// 20 million, and 100 for each cell, up to the most that a Size can hold.
pub fn default_setting_effort(cell_count: Size) -> Size {
  claim never panics

  Size(min(20_000_000 + 100 * i128(cell_count), Size.largest()))
}

// The first clues are this many steps apart. Much further, and a large floor has too many
// candidates. Much nearer, and one that's too large to finish is left with too many clues.
const shortest_gap = 4
const longest_gap = 8

// The effort that a clue is first tried with, for each cell. It's about twice what a board takes.
const first_allowance_per_cell = 32

// A puzzle that's being set. Its lists have an item for each place in the path.
type Setter {
  floor: read Floor,
  links: [(Cell, Cell)],
  answer: List<Int>,  // The path's cells, by their numbers on the floor.
  is_shown: List<Bool>,
  is_kept: List<Bool>,  // Whether a clue is insisted on, or known to be needed.
  wanted_count: Size,
  effort_left: Int,
}

fn Setter.new(floor: Floor, path: Path, is_insisted_on: [Bool], options: PuzzleOptions) -> Setter {
  Setter {
    floor,
    links: options.links,
    answer: path.cells.map(cell => floor.number_of(cell) catch _ {
      panic("the floor is the path")
    }),
    is_shown: copy is_insisted_on,
    is_kept: copy is_insisted_on,
    wanted_count: min(options.clue_count, path.cells.size),
    effort_left: options.effort else default_setting_effort(path.cells.size),
  }
}

// Shows a number every few steps, and then others until the board's rules alone solve the puzzle.
// That takes one board, so it's quick on any floor. Once effort is spent, it shows every number
// that's still in doubt.
fn Setter.show_enough(edit self, edit rng: random.Rng) {
  @leave_no_long_gap(edit rng)
  var board = Board.new(@floor, @given(), @effort_left) else {
    @is_shown.fill(true)
    @effort_left = 0
    return
  }

  for place in @shuffled_places(edit rng) {
    board.deduce()
    if not @is_shown[place] and board.candidates.cells_at[place] != [@answer[place]] {
      @is_shown[place] = true
      board.put(@answer[place], place)
    }
  }

  @effort_left = board.effort_left
}

fn Setter.leave_no_long_gap(edit self, edit rng: random.Rng) {
  var steps_left = rng.below(longest_gap)
  for edit is_shown in @is_shown {
    if steps_left == 0 { is_shown = true }
    if is_shown { steps_left = rng.between(shortest_gap, longest_gap) }
    steps_left -= 1
  }
}

// Shows more numbers if there are fewer than were asked for.
fn Setter.make_up_count(edit self, edit rng: random.Rng) {
  var count = @clue_count()
  for place in @shuffled_places(edit rng) {
    if count < @wanted_count and not @is_shown[place] {
      @is_shown[place] = true
      count += 1
    }
  }
}

// Tries the clues in rounds, with twice the effort for each in every round. That way a few hard
// ones can't take it all, and a puzzle that's left unfinished isn't too hard to check.
fn Setter.drop_spare_clues(edit self, edit rng: random.Rng) {
  var allowance = first_allowance_per_cell * @answer.size
  while not @is_finished() and @effort_left > 0 {
    for place in @shuffled_places(edit rng) {
      if not @is_shown[place] or @is_kept[place] { continue }
      @try_without(place, min(allowance, @effort_left))
      if @is_finished() or @effort_left <= 0 { return }
    }

    allowance = min(2 * allowance, @effort_left)
  }
}

// Drops a clue if it's spare, and keeps it for good if it's needed: a second answer is still one
// when other clues have gone. If the allowance runs out first, it stays as it was.
fn Setter.try_without(edit self, place: Int, allowance: Int) {
  var given = @given()
  given[place] = none
  var board = Board.new(@floor, given, allowance) else {
    @effort_left -= allowance
    return
  }

  // The path is the only answer with this clue, so any other has a different cell there.
  board.rule_out(@answer[place], place)
  var solver = Solver(board)
  match solver.find_other(@answer) {
    :answer(other) => {
      _ = confirmed(other, @floor, @puzzle_with(given))
      @is_kept[place] = true
    }
    :no_other => @is_shown[place] = false
    :out_of_effort => {}
  }

  @effort_left -= allowance - solver.board.effort_left
}

fn Setter.shuffled_places(self, edit rng: random.Rng) -> List<Int> {
  var places = @floor.all_numbers()
  rng.shuffle(edit places)
  places
}

fn Setter.clue_count(self) -> Size { @is_shown.count(is_shown => is_shown) }

fn Setter.is_finished(self) -> Bool {
  @clue_count() == @wanted_count
    or every place, is_shown in @is_shown { @is_kept[place] or not is_shown }
}

fn Setter.given(self) -> List<Int?> {
  List.filled_by(@answer.size, place => if @is_shown[place] { some(@answer[place]) } else { none })
}

// The region is in the floor's order, since the path's would give the answer away.
fn Setter.puzzle_with(self, given: [Int?]) -> Puzzle {
  claim result.region == @floor.cells

  var clues = List<Clue>()
  for place, shown in given {
    if shown is some(cell) {
      clues.push(Clue { cell: @floor.cells[cell], number: place + 1 })
    }
  }

  Puzzle { region: @floor.cells, clues, links: @links }
}
