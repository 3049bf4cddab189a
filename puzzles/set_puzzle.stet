// Sets a puzzle whose only answer is a given path.
part of wander

pub data PuzzleOptions {
  shown_cells: List<Cell> = [],  // These cells' numbers are always among the clues.
  // Steps of the path to show, in either direction. With them, fewer clues may do.
  links: List<(Cell, Cell)> = [],
  // The fewest clues to show, counting `shown_cells`, or all that aren't blank if that's fewer.
  clue_count: Size = 0,
  // In the same units as for `grow`. With none, it's `default_setting_effort` for the path's size.
  effort: Size? = none,
  blank_cells: List<Cell> = [],  // These cells stay in the region, and never get a clue.
}

// Either way, the path is the puzzle's only answer.
pub type Setting =
  // It has just the count of clues that was asked for, or it needs each one that wasn't.
  | finished(Puzzle)
  | unfinished(Puzzle)  // Effort ran out, so it may have clues to spare.

spec fn Setting.puzzle(self) -> Puzzle {
  match self {
    :finished(puzzle) | :unfinished(puzzle) => puzzle
  }
}

pub type OffPath = cell(Cell) | link(Cell, Cell)

OffPath is Shown {
  fn text(self) -> Text {
    match self {
      :cell(cell) => "{cell} can't be shown, since it isn't on the path"
      :link(a, b) => "the link from {a} to {b} can't be shown, since it isn't a step of the path"
    }
  }
}

pub type BadBlank = off_path(Cell) | also_shown(Cell)

BadBlank is Shown {
  fn text(self) -> Text {
    match self {
      :off_path(cell) => "{cell} can't be kept blank, since it isn't on the path"
      :also_shown(cell) => "{cell} can't be both shown and kept blank"
    }
  }
}

// Even with every other number shown, the blank cells may not leave the path as the only answer.
pub type TooBlank =
  | second_answer(Cell, Path)  // This is an answer too, and has another number at this blank cell.
  | undecided                  // Effort ran out before it could tell.

TooBlank is Shown {
  fn text(self) -> Text {
    match self {
      :second_answer(cell, _) =>
        "the blank cells leave a second answer, with another number at {cell}, whatever is shown"
      :undecided => "effort ran out before it was known whether the blank cells leave one answer"
    }
  }
}

// Chooses clues at random, over the path's own cells, that leave the path as the only answer.
pub fn set_puzzle(
  path: Path,
  edit rng: random.Rng,
  options: PuzzleOptions = PuzzleOptions {},
) -> Setting fails OffPath | BadBlank | TooBlank uses nothing {
  claim (fails OffPath) == not is_on_path(options, path)
  claim (fails BadBlank) == (is_on_path(options, path) and not are_good_blanks(options, path))
  claim if fails OffPath(refused) { refused.is_true_of(options, path) }
  claim if fails BadBlank(refused) { refused.is_first_of(options, path) }
  claim if fails TooBlank(why) { why.is_true_of(options, path) }
  claim if succeeds { has_only_answer(result.puzzle(), path.cells) }
  claim if succeeds { shows_all(result.puzzle(), path, options) }
  claim if succeeds { keeps_blank(result.puzzle(), options) }
  claim if succeeds and result is :finished(puzzle) { has_none_to_spare(puzzle, path, options) }

  // It sets once, with the effort that it was given, and is unfinished or undecided only if that's
  // spent.
  claim ClueChooser.choose.calls.size <= 1
  claim before ClueChooser.choose(started, _) {
    started.effort_left == (options.effort else default_setting_effort(path.cells.size))
  }

  claim if succeeds and result is :unfinished(_) { last ClueChooser.choose returned :unfinished(_) }
  claim if fails TooBlank(:undecided) { ClueChooser.choose failed :undecided }

  is_insisted_on = insisted_places(path, options)
  var floor = Floor(path.cells)
  is_showable = places_not_blank(floor, path, options)
  floor.require_links(options.links, none, none) catch _ { panic("the path uses these links") }

  var chooser = ClueChooser(floor, path, options, is_insisted_on, is_showable)
  chooser.choose(edit rng)
}

// Flags the places of the cells that have to be shown, and refuses whatever is off the path.
fn insisted_places(path: Path, options: PuzzleOptions) -> List<Bool> fails OffPath {
  claim succeeds == is_on_path(options, path)
  claim if fails OffPath(refused) { refused.is_true_of(options, path) }
  claim if succeeds {
    result == path.cells.map(cell => options.shown_cells.has(cell))
  }

  var places = Map<Cell, Int>()
  for place, cell in path.cells { places[cell] = place }
  prove every place, cell in path.cells { places.get(cell) == place }
  prove every cell, place in places { path.cells.get(place) == cell }

  var flags = List.filled(path.cells.size, false)
  for cell in options.shown_cells {
    invariant flags.size == path.cells.size

    flags[places.get(cell) else fail :cell(cell)] = true
  }

  for (a, b) in options.links {
    is_step = places.get(a) is some(from) and places.get(b) is some(to) and (from - to).abs() == 1
    if not is_step { fail :link(a, b) }
  }

  flags
}

// Flags the places that aren't blank, and refuses the first blank cell that can't be.
fn places_not_blank(floor: Floor, path: Path, options: PuzzleOptions) -> List<Bool> fails BadBlank {
  proved require floor.is_made_of(path.cells)
  claim succeeds == are_good_blanks(options, path)
  claim if fails BadBlank(refused) { refused.is_first_of(options, path) }
  claim if succeeds {
    result == path.cells.map(cell => not options.blank_cells.has(cell))
  }

  (shown, blank) = (Set.of(options.shown_cells), Set.of(options.blank_cells))
  for cell in options.blank_cells {
    _ = floor.number_of(cell) catch _ { fail :off_path(cell) }
    if shown.has(cell) { fail :also_shown(cell) }
  }

  path.cells.map(cell => not blank.has(cell))
}

// 20 million, and 100 for each cell, up to the most that a Size can hold.
pub fn default_setting_effort(cell_count: Size) -> Size {
  claim never panics

  scaled_effort(cell_count, base: 20_000_000, per_cell: 100)
}

// Whether a puzzle would have an answer other than `answer` without this clue.
spec fn is_needed(spare: Clue, puzzle: Puzzle, answer: [Cell]) -> Bool {
  any route: List<Cell> {
    route != answer
      and covers(route, puzzle.region, puzzle.links)
      and every clue in puzzle.clues { clue == spare or clue.is_on(route) }
  }
}

spec fn has_only_answer(puzzle: Puzzle, answer: [Cell]) -> Bool {
  is_answer(answer, puzzle) and every route: List<Cell> {
    if is_answer(route, puzzle) { route == answer }
  }
}

// Whether the clues are in order of number, and it has the cells, links and count that were asked
// for.
spec fn shows_all(puzzle: Puzzle, path: Path, options: PuzzleOptions) -> Bool {
  puzzle.links == options.links
    and puzzle.clues.size >= count_to_show(options, path)
    and (every at in 1..puzzle.clues.size { puzzle.clues[at - 1].number < puzzle.clues[at].number })
    and every cell in options.shown_cells {
      any clue in puzzle.clues { clue.cell == cell }
    }
}

spec fn count_to_show(options: PuzzleOptions, path: Path) -> Int {
  min(options.clue_count, path.cells.count(cell => not options.blank_cells.has(cell)))
}

spec fn keeps_blank(puzzle: Puzzle, options: PuzzleOptions) -> Bool {
  every clue in puzzle.clues { not options.blank_cells.has(clue.cell) }
}

spec fn has_none_to_spare(puzzle: Puzzle, path: Path, options: PuzzleOptions) -> Bool {
  puzzle.clues.size == count_to_show(options, path) or every clue in puzzle.clues {
    options.shown_cells.has(clue.cell) or is_needed(clue, puzzle, path.cells)
  }
}

spec fn is_on_path(options: PuzzleOptions, path: Path) -> Bool {
  (every cell in options.shown_cells { path.cells.has(cell) })
    and every link in options.links { steps_between(path.cells, link.0, link.1) }
}

spec fn OffPath.is_true_of(self, options: PuzzleOptions, path: Path) -> Bool {
  match self {
    :cell(cell) => options.shown_cells.has(cell) and not path.cells.has(cell)
    :link(a, b) => options.links.has((a, b))
      and not steps_between(path.cells, a, b)
      and every cell in options.shown_cells { path.cells.has(cell) }
  }
}

spec fn is_good_blank(cell: Cell, options: PuzzleOptions, path: Path) -> Bool {
  path.cells.has(cell) and not options.shown_cells.has(cell)
}

spec fn are_good_blanks(options: PuzzleOptions, path: Path) -> Bool {
  every cell in options.blank_cells { is_good_blank(cell, options, path) }
}

// Whether it names the first blank cell that has a fault, and that cell has the fault that it says.
spec fn BadBlank.is_first_of(self, options: PuzzleOptions, path: Path) -> Bool {
  any at, blank in options.blank_cells {
    (every earlier in 0..at { is_good_blank(options.blank_cells[earlier], options, path) })
      and match self {
        :off_path(cell) => cell == blank and not path.cells.has(cell)
        :also_shown(cell) => cell == blank and options.shown_cells.has(cell)
      }
  }
}

// A second answer has the path's numbers in all of the cells that aren't blank, so no clue that may
// be shown could rule it out.
spec fn TooBlank.is_true_of(self, options: PuzzleOptions, path: Path) -> Bool {
  match self {
    :second_answer(named, other) => options.blank_cells.has(named)
      and covers(other.cells, path.cells, options.links)
      and (any place, cell in path.cells { cell == named and other.cells.get(place) != cell })
      and every place, cell in path.cells {
        options.blank_cells.has(cell) or other.cells.get(place) == cell
      }
    :undecided => not options.blank_cells.is_empty()
  }
}
