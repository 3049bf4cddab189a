// Strikes the candidates that no answer to a puzzle could use, by three rules:
// - A cell needs one neighbor at the place before it and another at the place after, and those have
//   to include any that it's linked to.
// - If a place has one cell left, that cell has no other place.
// - If a cell has one place left, that place has no other cell.
import ../grid/floor { Floor }
import ../proving/tour { Tour }
import ./candidates { Candidate, Candidates }
import ./marks { Marks }
import ./reach

// These take about as long as a step does in growing a route, which is one unit of effort.
const scanned_items_per_unit = 128
const marked_cells_per_unit = 8
const tested_cells_per_unit = 2

pub type Board {
  pub readonly floor: read Floor,
  pub readonly candidates: Candidates,
  pub readonly effort_left: Int,
  // Striking this left its cell or its place with no candidate, so there's no answer from here.
  pub readonly clash: Candidate? = none,
  // Where a rule may have more to strike.
  due_cells: List<Int>,
  due_places: Deque<Int> = Deque(),
  is_due: List<Bool>,
  // The cells at the places on either side of the one that's being looked at.
  before: Marks,
  after: Marks,
}
  claim every method { @effort_left <= old @effort_left }

// Whether a tour could still be an answer.
pub spec fn Board.fits(self, tour: Tour) -> Bool {
  @floor.allows(tour) and @clash is none and @candidates.fit(tour)
}

// Whether it fits each tour that `before` does, and can be restored to all that that could.
spec fn Board.loses_nothing_of(self, before: Board) -> Bool {
  @candidates.remember(before.candidates) and every tour: Tour {
    if before.fits(tour) { @fits(tour) }
  }
}

// `given` has the cell that a clue puts at each place, if any. Returns none if that takes all of
// the effort.
pub fn Board.new(floor: Floor, given: [Int?], effort: Int) -> Board? {
  claim terminates
  claim if result is some(board) {
    board.effort_left <= effort and board.floor.cells == floor.cells
  }

  claim every tour: Tour {
    if result is some(board) and floor.allows(tour) and tour.meets(given) { board.fits(tour) }
  }

  // It gives up only when listing the cells has taken all of this effort.
  claim before reach.cells_in_reach(_, _, allowed) { allowed == effort }
  claim if result is none { last reach.cells_in_reach returned none }

  var effort_left = effort
  cells_at = try reach.cells_in_reach(floor, given, edit effort_left)
  var board = Board {
    floor,
    candidates: Candidates(cells_at),
    effort_left,
    due_cells: floor.all_numbers(),
    is_due: List.filled(floor.size(), false),
    before: Marks(floor.size()),
    after: Marks(floor.size()),
  }

  for place in 0..floor.size() { board.make_due(place) }

  board
}

pub fn Board.spend(edit self, effort: Size) { @effort_left -= effort }

// Applies the rules until they have nothing more to strike, or there's a clash, or effort runs out.
pub fn Board.deduce(edit self) {
  claim @loses_nothing_of(old self)
  claim terminates

  while @can_go_on() {
    decreases @effort_left

    if @due_cells.pop() is some(cell) {
      @look_at_cell(cell)
    } else if @due_places.pop_front() is some(place) {
      @is_due[place] = false
      @look_at_place(place)
    } else {
      return
    }
  }
}

// Strikes the cell's other places, and the place's other cells.
pub fn Board.put(edit self, cell: Int, place: Int) {
  claim @candidates.remember(old @candidates)
  claim every tour: Tour {
    if (old self).fits(tour) and tour.puts(cell, place) { @fits(tour) }
  }

  for at in reverse 0..@candidates.cells_at[place].size {
    other = @candidates.cells_at[place][at]
    if other != cell and @can_go_on() { @rule_out(other, place) }
  }

  for at in reverse 0..@candidates.places_of[cell].size {
    other = @candidates.places_of[cell][at]
    if other != place and @can_go_on() { @rule_out(cell, other) }
  }
}

pub fn Board.rule_out(edit self, cell: Int, place: Int) {
  claim @candidates.remember(old @candidates)
  claim every tour: Tour {
    if (old self).fits(tour) and not tour.puts(cell, place) { @fits(tour) }
  }

  if not @candidates.strike(cell, place) { return }

  (cells_left, places_left) = (@candidates.cells_at[place].size, @candidates.places_of[cell].size)
  @effort_left -= 1 + (cells_left + places_left) / scanned_items_per_unit
  prove every tour: Tour {
    if @candidates.fit(tour) { cells_left > 0 and places_left > 0 }
  } by {
    prove @candidates.cells_at[place].has(tour.order[place])
  }

  if cells_left == 0 or places_left == 0 { @clash = Candidate { cell, place } }
  if places_left == 1 { @due_cells.push(cell) }
  if cells_left == 1 { @make_due(place) }
  if place > 0 { @make_due(place - 1) }
  if place + 1 < @floor.size() { @make_due(place + 1) }
}

// Goes back to when this many candidates had been struck, and the rules had nothing more to strike.
pub fn Board.restore(edit self, struck: Size) {
  claim @candidates.struck.size == min(old @candidates.struck.size, struck)
  claim terminates
  claim every tour: Tour {
    if @floor.allows(tour) and (old @candidates).fitted(tour, struck) { @fits(tour) }
  }

  claim every tour: Tour {
    every earlier in 0..=struck {
      if (old @candidates).fitted(tour, earlier) { @candidates.fitted(tour, earlier) }
    }
  }

  @candidates.restore(struck)
  @clash = none
  @due_cells.clear()
  while @due_places.pop_front() is some(place) { @is_due[place] = false }
}

fn Board.can_go_on(self) -> Bool { @clash is none and @effort_left > 0 }

fn Board.make_due(edit self, place: Int) {
  if not @is_due[place] {
    @is_due[place] = true
    @due_places.push_back(place)
  }
}

fn Board.look_at_cell(edit self, cell: Int) {
  claim @loses_nothing_of(old self) and @effort_left < old @effort_left

  @effort_left -= 1
  prove every tour: Tour {
    if @fits(tour) and 0 <= cell < tour.size() {
      @candidates.places_of[cell].has(tour.places[cell])
    }
  }

  match @candidates.places_of[cell] {
    [] => @clash = Candidate { cell, place: 0 }
    [place] => @put(cell, place)
    else => {}
  }
}

fn Board.look_at_place(edit self, place: Int) {
  claim @loses_nothing_of(old self) and @effort_left < old @effort_left

  @effort_left -= 1
  match @candidates.cells_at[place] {
    [] => @clash = Candidate { cell: 0, place }
    [cell] => @put(cell, place)
    else => {}
  }

  @mark_around(place)
  @effort_left -= @candidates.cells_at[place].size / tested_cells_per_unit
  for at in reverse 0..@candidates.cells_at[place].size {
    invariant @loses_nothing_of(old self) and @effort_left < old @effort_left

    cell = @candidates.cells_at[place][at]
    if @can_go_on() and not @can_pass_through(cell, place) { @rule_out(cell, place) }
  }
}

fn Board.mark_around(edit self, place: Int) {
  claim every tour: Tour {
    if @fits(tour) { @has_marks_around(place, tour) }
  }

  cells_at = @candidates.cells_at
  if place > 0 {
    @before.set_to(cells_at[place - 1])
    @effort_left -= cells_at[place - 1].size / marked_cells_per_unit
  }

  if place + 1 < @floor.size() {
    @after.set_to(cells_at[place + 1])
    @effort_left -= cells_at[place + 1].size / marked_cells_per_unit
  }
}

spec fn Board.has_marks_around(self, place: Int, tour: Tour) -> Bool {
  (not (0 < place < tour.size()) or @before.holds(tour.order[place - 1]))
    and (not (0 <= place < tour.size() - 1) or @after.holds(tour.order[place + 1]))
}

// Whether an answer could step into the cell and out again, as far as the marked cells tell.
fn Board.can_pass_through(self, cell: Int, place: Int) -> Bool {
  claim every tour: Tour {
    if @floor.allows(tour) and tour.puts(cell, place) and @has_marks_around(place, tour) { result }
  } by {
    prove place == 0 or @floor.may_step(cell, tour.order[place - 1])
    prove place == tour.size() - 1 or @floor.may_step(cell, tour.order[place + 1])
    prove every link in @floor.linked_to(cell) { @floor.must_step(cell, link) }
    prove every link in @floor.linked_to(cell) {
      tour.puts(link, place - 1) or tour.puts(link, place + 1)
    }
  }

  (ways, links) = (@floor.neighbors(cell), @floor.linked_to(cell))
  if @floor.size() == 1 { return true }
  if place == 0 {
    return ways.any(to => @after.has(to) and links.all(link => link == to))
  }

  if place == @floor.size() - 1 {
    return ways.any(from => @before.has(from) and links.all(link => link == from))
  }

  ways.any(
    from => @before.has(from) and ways.any(to => {
      to != from and @after.has(to) and links.all(link => link == from or link == to)
    })
  )
}
