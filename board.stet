// Strikes the candidates that no answer to a puzzle could use, by three rules:
// - A cell needs one neighbor at the place before it and another at the place after, and those have
//   to include any that it's linked to.
// - If a place has one cell left, that cell has no other place.
// - If a cell has one place left, that place has no other cell.
import ./candidates { Candidate, Candidates }
import ./floor { Floor }
import ./marks { Marks }
import ./reach

// These take about as long as a step does in growing a route, which is one unit of effort.
const scanned_items_per_unit = 128
const marked_cells_per_unit = 8
const tested_cells_per_unit = 2

pub type Board {
  pub readonly floor: read Floor,
  pub readonly candidates: Candidates,
  pub readonly effort_left: Int,
  // Striking this left its cell or its place with no candidate, so there's no answer from here.
  pub readonly clash: Candidate? = none,
  // Where a rule may have more to strike.
  due_cells: List<Int>,
  due_places: Deque<Int> = Deque(),
  is_due: List<Bool>,
  // The cells at the places on either side of the one that's being looked at.
  before: Marks,
  after: Marks,
}

// `given` has the cell that a clue puts at each place, if any. Returns none if that takes all of
// the effort.
pub fn Board.new(floor: Floor, given: [Int?], effort: Int) -> Board? {
  var effort_left = effort
  cells_at = try reach.cells_in_reach(floor, given, edit effort_left)
  var board = Board {
    floor,
    candidates: Candidates(cells_at),
    effort_left,
    due_cells: List.filled_by(floor.size(), cell => cell),
    is_due: List.filled(floor.size(), false),
    before: Marks(floor.size()),
    after: Marks(floor.size()),
  }

  for place in 0..floor.size() { board.make_due(place) }

  board
}

pub fn Board.spend(edit self, effort: Size) { @effort_left -= effort }

// Applies the rules until they have nothing more to strike, or there's a clash, or effort runs out.
pub fn Board.deduce(edit self) {
  while @can_go_on() {
    if @due_cells.pop() is some(cell) {
      @look_at_cell(cell)
    } else if @due_places.pop_front() is some(place) {
      @is_due[place] = false
      @look_at_place(place)
    } else {
      return
    }
  }
}

// Strikes the cell's other places, and the place's other cells.
pub fn Board.put(edit self, cell: Int, place: Int) {
  for at in reverse 0..@candidates.cells_at[place].size {
    other = @candidates.cells_at[place][at]
    if other != cell and @can_go_on() { @rule_out(other, place) }
  }

  for at in reverse 0..@candidates.places_of[cell].size {
    other = @candidates.places_of[cell][at]
    if other != place and @can_go_on() { @rule_out(cell, other) }
  }
}

pub fn Board.rule_out(edit self, cell: Int, place: Int) {
  if not @candidates.strike(cell, place) { return }

  (cells_left, places_left) = (@candidates.cells_at[place].size, @candidates.places_of[cell].size)
  @effort_left -= 1 + (cells_left + places_left) / scanned_items_per_unit
  if cells_left == 0 or places_left == 0 { @clash = Candidate { cell, place } }
  if places_left == 1 { @due_cells.push(cell) }
  if cells_left == 1 { @make_due(place) }
  if place > 0 { @make_due(place - 1) }
  if place + 1 < @floor.size() { @make_due(place + 1) }
}

// Goes back to when this many candidates had been struck, and the rules had nothing more to strike.
pub fn Board.restore(edit self, struck: Size) {
  @candidates.restore(struck)
  @clash = none
  @due_cells.clear()
  while @due_places.pop_front() is some(place) { @is_due[place] = false }
}

fn Board.can_go_on(self) -> Bool { @clash is none and @effort_left > 0 }

fn Board.make_due(edit self, place: Int) {
  if not @is_due[place] {
    @is_due[place] = true
    @due_places.push_back(place)
  }
}

fn Board.look_at_cell(edit self, cell: Int) {
  @effort_left -= 1
  match @candidates.places_of[cell] {
    [] => @clash = Candidate { cell, place: 0 }
    [place] => @put(cell, place)
    else => {}
  }
}

fn Board.look_at_place(edit self, place: Int) {
  @effort_left -= 1
  match @candidates.cells_at[place] {
    [] => @clash = Candidate { cell: 0, place }
    [cell] => @put(cell, place)
    else => {}
  }

  cells_at = @candidates.cells_at
  if place > 0 {
    @before.set_to(cells_at[place - 1])
    @effort_left -= cells_at[place - 1].size / marked_cells_per_unit
  }

  if place + 1 < @floor.size() {
    @after.set_to(cells_at[place + 1])
    @effort_left -= cells_at[place + 1].size / marked_cells_per_unit
  }

  @effort_left -= cells_at[place].size / tested_cells_per_unit
  for at in reverse 0..cells_at[place].size {
    cell = @candidates.cells_at[place][at]
    if @can_go_on() and not @can_pass_through(cell, place) { @rule_out(cell, place) }
  }
}

// Whether an answer could step into the cell and out again, as far as the marked cells tell.
fn Board.can_pass_through(self, cell: Int, place: Int) -> Bool {
  (ways, links) = (@floor.neighbors(cell), @floor.linked_to(cell))
  if @floor.size() == 1 { return true }
  if place == 0 {
    return ways.any(to => @after.has(to) and links.all(link => link == to))
  }

  if place == @floor.size() - 1 {
    return ways.any(from => @before.has(from) and links.all(link => link == from))
  }

  ways.any(
    from => @before.has(from) and ways.any(to => {
      to != from and @after.has(to) and links.all(link => link == from or link == to)
    })
  )
}
