// Chooses a puzzle's clues. It shows enough of them to leave one answer, and then drops those that
// it can do without.
part of wander

// The first clues are this many steps apart. Much further, and a large floor has too many
// candidates. Much nearer, and one that's too large to finish is left with too many clues.
const shortest_gap = 4
const longest_gap = 8

// The effort that a clue is first tried with, for each cell. It's about twice what a board takes.
const first_allowance_per_cell = 32

// This much of checking the blank cells, for each cell, is a part of looking for refusals, which
// isn't counted as effort. So a few blank cells can be set with none.
const uncounted_per_cell = 32

// Its lists have an item for each place in the path.
type ClueChooser {
  floor: read Floor,
  path: read Path,
  options: read PuzzleOptions,
  answer: List<Int>,        // The path's cells, by their numbers on the floor.
  is_showable: List<Bool>,  // False where the cell has to be kept blank.
  is_shown: List<Bool>,
  is_kept: List<Bool>,  // Whether a clue is insisted on, or known to be needed.
  effort_left: Int,
}
  claim @floor.is_made_of(@path.cells) and is_on_path(@options, @path)
  claim @answer.size == @path.cells.size and @answer.size == @floor.cells.size
  claim @is_shown.size == @answer.size and @is_kept.size == @answer.size
  claim every place, cell in @answer { @floor.cells.get(cell) == @path.cells[place] }
  claim every place, cell in @path.cells {
    if @options.shown_cells.has(cell) { @is_shown[place] and @is_kept[place] }
  }
  claim @is_showable == @path.cells.map(cell => not @options.blank_cells.has(cell))
  claim every place, is_shown in @is_shown { @is_showable[place] or not is_shown }

fn ClueChooser.new(
  floor: Floor,
  path: Path,
  options: PuzzleOptions,
  is_insisted_on: [Bool],
  is_showable: [Bool],
) -> ClueChooser {
  proved require floor.is_made_of(path.cells) and is_on_path(options, path)
  proved require is_insisted_on == path.cells.map(cell => options.shown_cells.has(cell))
  proved require is_showable == path.cells.map(cell => not options.blank_cells.has(cell))
  proved require are_good_blanks(options, path)
  claim result.keeps_only_insisted()
  claim result.effort_left == (options.effort else default_setting_effort(path.cells.size))

  proof pigeonhole(path.cells, cell => cell, floor.cells)
  proof pigeonhole(floor.cells, cell => cell, path.cells)
  var answer = List<Int>()
  for place, cell in path.cells {
    invariant answer.size == place
    invariant every at, number in answer { floor.cells.get(number) == path.cells[at] }

    answer.push(floor.number_of(cell) catch _ { panic("the floor is the path") })
  }

  ClueChooser {
    floor,
    path,
    options,
    answer,
    is_showable: copy is_showable,
    is_shown: copy is_insisted_on,
    is_kept: copy is_insisted_on,
    effort_left: options.effort else default_setting_effort(path.cells.size),
  }
}

fn ClueChooser.choose(edit self, edit rng: random.Rng) -> Setting fails TooBlank {
  proved require @keeps_only_insisted() and @allows_every_route()
  claim if succeeds { has_only_answer(result.puzzle(), @path.cells) }
  claim if succeeds { shows_all(result.puzzle(), @path, @options) }
  claim if succeeds { keeps_blank(result.puzzle(), @options) }
  claim if succeeds and result is :finished(puzzle) { has_none_to_spare(puzzle, @path, @options) }
  claim if succeeds and result is :unfinished(_) { @effort_left <= 0 }
  claim if fails TooBlank(why) { why.is_true_of(@options, @path) }
  claim if fails TooBlank(:undecided) { @effort_left <= 0 }
  claim terminates

  @check_blanks()
  @show_enough(edit rng)
  @make_up_count(edit rng)
  @drop_spare_clues(edit rng)
  puzzle = @puzzle_with(@is_shown)
  proof answer_is_only(self, puzzle)
  if not @is_finished() { return :unfinished(puzzle) }
  proof none_is_spare(self, puzzle)
  :finished(puzzle)
}

// Makes sure that the path is the only answer when every number that isn't blank is shown. Clues
// that settle those numbers then settle the blank ones too.
fn ClueChooser.check_blanks(edit self) fails TooBlank {
  claim if succeeds { @has_one_answer_with(@is_showable) }
  claim if fails TooBlank(why) { why.is_true_of(@options, @path) }
  claim if fails TooBlank(:undecided) { @effort_left <= 0 }
  claim terminates

  if not @is_showable.has(false) { return }

  allowance = @effort_left + uncounted_per_cell * @answer.size
  board = Board.new(@floor, @given_by(@is_showable), allowance) else {
    @effort_left = 0
    fail :undecided
  }

  var solver = Solver(board)
  finding = solver.find_other(@answer)
  @effort_left = min(@effort_left, solver.board.effort_left)
  match finding {
    :answer(order) => {
      other = confirmed(order, @floor, @puzzle_with(@is_showable))
      for place, cell in @path.cells {
        if other.cells[place] != cell { fail :second_answer(cell, other) }
      }

      panic("the second answer differs from the path")
    }
    :no_other => {}
    :out_of_effort => fail :undecided
  }
}

// Shows a number every few steps, and then others until the board's rules alone find all that
// aren't blank. That takes one board, so it's quick on any floor. Once effort is spent, it shows
// every one of those that's still in doubt.
fn ClueChooser.show_enough(edit self, edit rng: random.Rng) {
  proved require @has_one_answer_with(@is_showable)
  claim @has_one_answer()

  @leave_no_long_gap(edit rng)
  var board = Board.new(@floor, @given_by(@is_shown), @effort_left) else {
    @is_shown = @is_showable
    @effort_left = 0
    return
  }

  places = @shuffled_places(edit rng)
  for done, place in places {
    invariant every tour: Tour {
      if @fits(tour, @is_shown) {
        board.fits(tour)
          and every at in places[..done] { tour.puts(@answer[at], at) or not @is_showable[at] }
      }
    }

    board.deduce()
    if @can_add(place) and board.candidates.cells_at[place] != [@answer[place]] {
      @is_shown[place] = true
      board.put(@answer[place], place)
    }
  }

  @effort_left = board.effort_left
}

fn ClueChooser.leave_no_long_gap(edit self, edit rng: random.Rng) {
  var steps_left = rng.below(longest_gap)
  for place in 0..@answer.size {
    if steps_left <= 0 and @is_showable[place] { @is_shown[place] = true }
    if @is_shown[place] { steps_left = rng.between(shortest_gap, longest_gap) }
    steps_left -= 1
  }
}

// Shows more numbers if there are fewer than were asked for.
fn ClueChooser.make_up_count(edit self, edit rng: random.Rng) {
  claim @clue_count() >= @wanted_count()
  claim every place, was_shown in old @is_shown { @is_shown[place] or not was_shown }

  var count = @clue_count()
  wanted = @wanted_count()
  places = @shuffled_places(edit rng)
  for done, place in places {
    invariant @is_shown.size == @answer.size and count == @is_shown.count(is_shown => is_shown)
    invariant every at, was_shown in old @is_shown { @is_shown[at] or not was_shown }
    invariant every at, is_shown in @is_shown { @is_showable[at] or not is_shown }
    invariant count >= wanted or every at in places[..done] { @is_shown[at] == @is_showable[at] }

    if count < wanted and @can_add(place) {
      @is_shown[place] = true
      count += 1
    }
  }
}

// Tries the clues in rounds, with twice the effort for each in every round. That way a few hard
// ones can't take it all, and a puzzle that's left unfinished isn't too hard to check.
fn ClueChooser.drop_spare_clues(edit self, edit rng: random.Rng) {
  proved require @is_sound()
  claim @is_sound() and (@is_finished() or @effort_left <= 0)
  claim terminates

  var allowance = first_allowance_per_cell * @answer.size
  while not @is_finished() and @effort_left > 0 {
    invariant @is_sound() and allowance > 0
    decreases @effort_left

    spec before = self
    places = @shuffled_places(edit rng)
    for done, place in places {
      invariant @is_sound() and not @is_finished() and 0 < @effort_left <= before.effort_left
      invariant @effort_left < before.effort_left
        or every at in places[..done] { @is_kept[at] or not @is_shown[at] }

      if not @is_shown[place] or @is_kept[place] { continue }
      @try_without(place, min(allowance, @effort_left))
      if @is_finished() or @effort_left <= 0 { return }
    }

    allowance = min(2 * allowance, @effort_left)
  }
}

// Drops a clue if it's spare, and keeps it for good if it's needed: a second answer is still one
// when other clues have gone. If the allowance runs out first, it stays as it was.
fn ClueChooser.try_without(edit self, place: Int, allowance: Int) {
  proved require 0 <= place < @answer.size and not @is_kept[place]
  proved require 0 < allowance <= @effort_left
  proved require @is_sound() and @clue_count() > @wanted_count()
  claim @is_sound() and @effort_left < old @effort_left

  var fewer = copy @is_shown
  fewer[place] = false
  var board = Board.new(@floor, @given_by(fewer), allowance) else {
    @effort_left -= allowance
    return
  }

  // The path is the only answer with this clue, so any other has a different cell there.
  prove every tour: Tour {
    if @fits(tour, fewer) and tour.order != @answer { not tour.puts(@answer[place], place) }
  }

  board.rule_out(@answer[place], place)
  var solver = Solver(board)
  match solver.find_other(@answer) {
    :answer(order) => {
      other = confirmed(order, @floor, @puzzle_with(fewer))
      prove @is_other_answer(other.cells, place)
      @is_kept[place] = true
    }
    :no_other => @is_shown = fewer
    :out_of_effort => {}
  }

  @effort_left -= allowance - solver.board.effort_left
}

fn ClueChooser.shuffled_places(self, edit rng: random.Rng) -> List<Int> {
  claim every place: Int { result.has(place) == (0 <= place < @answer.size) }

  var places = @floor.all_numbers()
  rng.shuffle(edit places)
  places
}

fn ClueChooser.can_add(self, place: Int) -> Bool { @is_showable[place] and not @is_shown[place] }

fn ClueChooser.clue_count(self) -> Size { @is_shown.count(is_shown => is_shown) }

fn ClueChooser.wanted_count(self) -> Size {
  claim result == count_to_show(@options, @path)

  min(@options.clue_count, @is_showable.count(flag => flag))
}

fn ClueChooser.is_finished(self) -> Bool {
  @clue_count() == @wanted_count()
    or every place, is_shown in @is_shown { @is_kept[place] or not is_shown }
}

fn ClueChooser.given_by(self, is_shown: [Bool]) -> List<Int?> {
  proved require is_shown.size == @answer.size
  claim every tour: Tour {
    if @fits(tour, is_shown) { tour.meets(result) }
  }

  List.filled_by(@answer.size, place => if is_shown[place] { some(@answer[place]) } else { none })
}

// The region is in the floor's order, since the path's would give the answer away.
fn ClueChooser.puzzle_with(self, is_shown: [Bool]) -> Puzzle {
  proved require is_shown.size == @answer.size
  claim @is_puzzle_with(result, is_shown)

  var clues = List<Clue>()
  for place, cell in @path.cells {
    invariant are_clues_for(clues, @path.cells, is_shown[..place])

    if is_shown[place] { clues.push(Clue { cell, number: place + 1 }) }
  }

  Puzzle { region: @floor.cells, clues, links: @options.links }
}

// Whether the floor rules out no tour that uses the links.
spec fn ClueChooser.allows_every_route(self) -> Bool {
  every tour: Tour {
    if tour.walks(@floor.cells) and @options.links.all(link => @floor.is_used(link, tour)) {
      @floor.allows(tour)
    }
  }
}

// What holds from when there are enough clues.
spec fn ClueChooser.is_sound(self) -> Bool {
  @has_one_answer() and @keeps_only_needed() and @clue_count() >= @wanted_count()
}

// Whether a tour is an answer when the numbers at these places are shown.
spec fn ClueChooser.fits(self, tour: Tour, is_shown: [Bool]) -> Bool {
  @floor.allows(tour) and every place in 0..min(is_shown.size, @answer.size) {
    not is_shown[place] or tour.puts(@answer[place], place)
  }
}

spec fn ClueChooser.has_one_answer(self) -> Bool { @has_one_answer_with(@is_shown) }

spec fn ClueChooser.has_one_answer_with(self, is_shown: [Bool]) -> Bool {
  every tour: Tour {
    if @fits(tour, is_shown) { tour.order == @answer }
  }
}

spec fn ClueChooser.keeps_only_insisted(self) -> Bool {
  every place, cell in @path.cells { @is_kept[place] == @options.shown_cells.has(cell) }
}

spec fn ClueChooser.keeps_only_needed(self) -> Bool {
  every place, cell in @path.cells {
    not @is_kept[place]
      or @options.shown_cells.has(cell)
      or any route: List<Cell> { @is_other_answer(route, place) }
  }
}

// Whether a route other than the path would be an answer without the clue at this place.
spec fn ClueChooser.is_other_answer(self, route: [Cell], spare: Int) -> Bool {
  route != @path.cells
    and covers(route, @floor.cells, @options.links)
    and every place, cell in @path.cells {
      place == spare or not @is_shown[place] or route.get(place) == cell
    }
}

spec fn ClueChooser.is_puzzle_with(self, puzzle: Puzzle, is_shown: [Bool]) -> Bool {
  puzzle.region == @floor.cells
    and puzzle.links == @options.links
    and are_clues_for(puzzle.clues, @path.cells, is_shown)
}

// Whether these are the numbers of a path at just the flagged places, in order.
spec fn are_clues_for(clues: [Clue], cells: [Cell], is_shown: [Bool]) -> Bool {
  clues.size == is_shown.count(flag => flag)
    and (every at in 1..clues.size { clues[at - 1].number < clues[at].number })
    and (every clue in clues {
      clue.is_on(cells) and clue.number <= is_shown.size and is_shown[clue.number - 1]
    })
    and every place, flag in is_shown {
      not flag or any clue in clues { clue.number == place + 1 }
    }
}

proof fn answer_is_only(chooser: ClueChooser, puzzle: Puzzle) {
  require chooser.allows_every_route()
  require chooser.has_one_answer() and chooser.is_puzzle_with(puzzle, chooser.is_shown)
  claim has_only_answer(puzzle, chooser.path.cells)

  prove every tour: Tour {
    if solves(tour, chooser.floor, puzzle) {
      tour.cells_of(chooser.floor.cells) == chooser.path.cells
    }
  }

  prove every route: List<Cell> {
    if is_answer(route, puzzle) { route == chooser.path.cells }
  } by {
    tour_of_answer(route, chooser.floor, puzzle)
  }
}

proof fn none_is_spare(chooser: ClueChooser, puzzle: Puzzle) {
  require chooser.keeps_only_needed() and chooser.is_finished()
  require chooser.is_puzzle_with(puzzle, chooser.is_shown)
  claim has_none_to_spare(puzzle, chooser.path, chooser.options)
}
