// Makes the search's moves on a trail, within one part at a time, and pays for them in effort.
//
// Required links are never undone: the tip follows one as soon as it gets to it, and no bite
// breaks one.
import random { Rng }
import ../grid/floor { Floor }
import ../grid/trail { Trail }
import ../proving/work { work_per_unit }
import ../refusing/parts { Part }

// A step costs one unit of effort, and moving this many cells takes about as long.
const moved_cells_per_unit = 32

// Chance adds less than this to a step's score, so it only breaks ties.
const score_per_way_out = 1000

// After backing up, it makes fewer than this many moves at random.
const random_move_limit = 8

// Where a part's trail begins. It's easier to grow from a given cell than to one, so a part with
// just an exit is grown backward from there, and turned round when it's left.
type Beginning = entry | exit | anywhere

fn beginning_of(part: Part) -> Beginning {
  if part.entry is not none { :entry } else if part.exit is not none { :exit } else { :anywhere }
}

pub type Grower {
  pub readonly trail: Trail,
  pub readonly effort_left: Int,
  // The rest is about the part that's being covered.
  is_in_part: List<Bool>,
  pub readonly first_place: Size = 0,  // Where its first cell is in the trail.
  pub readonly full_size: Int = 0,     // The trail's size once it's covered.
  way_out: List<Int> = [],             // These cells are saved for last.
  beginning: Beginning = :entry,
  effort_on_entry: Int = 0,
}
  claim every method { @trail.floor.cells == old @trail.floor.cells }
  claim every method { @effort_left <= old @effort_left }

// The work that's been done to the trail, and that the remaining effort could pay for.
pub spec fn Grower.budget(self) -> Int { @trail.work.cells + work_per_unit * @effort_left }

// The effort that's left, and what the work on the trail is worth. It falls only if effort is
// thrown away, or spent on other work.
pub spec fn Grower.accounted_for(self) -> Int { @effort_left + @trail.work.worth }

// No bite or flood costs more effort than this.
pub spec fn Grower.dearest_move(self) -> Int { @trail.floor.cells.size + 1 }

pub spec fn Grower.head(self) -> Int? { @trail.order.first() }

// Whether the trail still begins where it did, unless it's free to begin anywhere.
pub spec fn Grower.keeps_head_of(self, before: Grower) -> Bool {
  before.is_head_free() or before.head() is none or @head() == before.head()
}

pub fn Grower.new(floor: Floor, effort: Size) -> Grower {
  Grower { trail: Trail(floor), effort_left: effort, is_in_part: List.filled(floor.size(), false) }
}

// The trail has to be empty, or else end at the part's entry. Its first cell is free of charge.
pub fn Grower.enter(edit self, part: Part, edit rng: Rng) {
  @beginning = beginning_of(part)
  if @trail.size() == 0 {
    @trail.step_to(part.entry else part.exit else any_possible_end(@trail.floor, part, edit rng))
  }

  @first_place = @trail.size() - 1
  @full_size = @first_place + part.cells.size
  @way_out = if @beginning == :exit { [] } else { part.way_out(@trail.floor) }
  @effort_on_entry = @effort_left
  for cell in part.cells { @is_in_part[cell] = true }
}

pub fn Grower.leave(edit self, part: Part) {
  for cell in part.cells { @is_in_part[cell] = false }
  if @beginning == :exit { @trail.reverse(0, @trail.size()) }
}

pub fn Grower.into_trail(take self) -> Trail { take @trail }

fn any_possible_end(floor: Floor, part: Part, edit rng: Rng) -> Int {
  rng.choice(part.cells.filter(cell => floor.linked_to(cell).size < 2))
    else panic("links form no loop, so each chain of them has ends")
}

// Pays for work that's done elsewhere, such as a flood.
pub fn Grower.spend(edit self, effort: Size) { @effort_left -= effort }

// The effort that has gone on this part.
pub fn Grower.spent(self) -> Size { @effort_on_entry - @effort_left }

pub fn Grower.has_covered_part(self) -> Bool { @trail.size() >= @full_size }

pub fn Grower.is_head_free(self) -> Bool { @beginning == :anywhere }

fn Grower.is_free(self, cell: Int) -> Bool { @is_in_part[cell] and not @trail.has(cell) }

pub fn Grower.is_visited(self, cell: Int) -> Bool { @is_in_part[cell] and @trail.has(cell) }

pub fn Grower.can_enter(self, cell: Int) -> Bool {
  cells_left = @full_size - @trail.size()
  if cells_left <= @way_out.size { return cell == @way_out[@way_out.size - cells_left] }

  // The middle of a chain has no other neighbors, so it's enough to keep out of its ends.
  @is_free(cell) and @way_out.first() != cell and @way_out.last() != cell
}

// Adds to `beside` the cell's neighbors that are in the part.
pub fn Grower.list_beside(self, cell: Int, edit beside: List<Int>) {
  for neighbor in @trail.floor.neighbors(cell) {
    if @is_in_part[neighbor] { beside.push(neighbor) }
  }
}

// Returns false if the tip is stuck.
pub fn Grower.step(edit self, edit rng: Rng) -> Bool {
  claim @effort_left == old @effort_left - Int(result)
  claim @keeps_head_of(old self)
  claim @budget() <= (old self).budget()
  claim @accounted_for() >= (old self).accounted_for()

  cell = @required_step() else @best_step(edit rng) else return false
  @effort_left -= 1
  @trail.step_to(cell)
  true
}

// The cell that a link says has to come next, if any.
fn Grower.required_step(self) -> Int? {
  Int(try @trail.floor.linked_to(@trail.tip()).first_where(cell => @is_free(cell)))
}

// Picks the free neighbor with the fewest ways out, since that's the likeliest to be cut off.
fn Grower.best_step(self, edit rng: Rng) -> Int? {
  var best: Int? = none, best_score = Int.max_value()
  for cell in @trail.floor.neighbors(@trail.tip()) {
    if not @can_enter(cell) { continue }
    ways_out = @trail.floor.neighbors(cell).count(neighbor => @is_free(neighbor))
    score = ways_out * score_per_way_out + rng.below(score_per_way_out)
    if score < best_score { (best, best_score) = (cell, score) }
  }

  best
}

// Where the loose portion would begin if the tip joined this neighbor, or none if it can't.
pub fn Grower.place_after_bite(self, neighbor: Int) -> Int? {
  claim if result is some(place) { place != 0 }

  if not @is_visited(neighbor) { return none }
  place = @trail.place_of(neighbor) + 1
  if place == @trail.size() - 1 { return none }
  if @trail.floor.are_linked(neighbor, @trail.order[place]) { none } else { place }
}

pub fn Grower.bite(edit self, place: Int) {
  claim @budget() <= (old self).budget()
  claim @accounted_for() >= (old self).accounted_for()

  @effort_left -= 1 + (@trail.size() - place) / moved_cells_per_unit
  @trail.reverse(place, @trail.size())
}

// Gives up some cells, and moves at random so that the trail doesn't just grow back as it was.
pub fn Grower.back_up(edit self, setbacks: Int, edit rng: Rng) {
  claim @effort_left >= old @effort_left - 8 * @dearest_move()
  claim @keeps_head_of(old self)
  claim @budget() <= (old self).budget() + 7
  claim @accounted_for() >= (old self).accounted_for()

  // The chance of giving up k cells or more is about 1/k, so small and large tries cost alike.
  count = min(4 * setbacks / rng.between(1, 4 * setbacks), @trail.size() - 1 - @first_place)

  // Trading the head for the tip lets a bad choice of first cell be undone.
  if @is_head_free() and rng.below(2) == 0 { @bite(0) }
  for given_up in 0..count {
    invariant @keeps_head_of(old self) and @trail.order.size == old @trail.order.size - given_up

    @trail.step_back()
  }

  while @required_step() is not none and @trail.size() > @first_place + 1 {
    invariant @keeps_head_of(old self)

    @trail.step_back()
  }

  for moves in 0..rng.below(random_move_limit) {
    invariant @keeps_head_of(old self)
    invariant @effort_left >= old @effort_left - (moves + 1) * @dearest_move()
    invariant @budget() <= (old self).budget() + moves

    if not @has_covered_part() { @move_at_random(edit rng) }
  }
}

// Some routes need a step that `best_step` would never pick.
fn Grower.move_at_random(edit self, edit rng: Rng) {
  claim @effort_left >= old @effort_left - @dearest_move()
  claim @keeps_head_of(old self)
  claim @budget() <= (old self).budget() + 1
  claim @accounted_for() >= (old self).accounted_for()

  neighbors = @trail.floor.neighbors(@trail.tip())
  cell = @required_step() else Int(neighbors[rng.below(neighbors.size)])
  if @can_enter(cell) {
    @trail.step_to(cell)
  } else if @place_after_bite(cell) is some(place) {
    @bite(place)
  }
}

// Gives up all of the part but its first cell, and chooses that afresh if it's free.
pub fn Grower.start_over(edit self, part: Part, edit rng: Rng) {
  claim @keeps_head_of(old self)
  claim @budget() <= (old self).budget() + 1
  claim @accounted_for() >= (old self).accounted_for()

  while @trail.size() > @first_place + 1 { @trail.step_back() }

  if @is_head_free() {
    @trail.step_back()
    @trail.step_to(any_possible_end(@trail.floor, part, edit rng))
  }
}

// Takes a route from the part's entry to its exit, in place of what the trail had there.
pub fn Grower.take_route(edit self, take route: List<Int>) {
  claim @effort_left >= old @effort_left - @dearest_move()
  claim @keeps_head_of(old self)
  claim @budget() <= (old self).budget()
  claim @accounted_for() >= (old self).accounted_for()

  if @beginning == :exit { route.reverse() }
  kept = if @is_head_free() { 0 } else { 1 }
  while @trail.size() > @first_place + kept { @trail.step_back() }

  for cell in route[kept..] {
    @effort_left -= 1
    @trail.step_to(cell)
  }
}

// The trail's stretch is its cells in this part.
pub fn Grower.stretch_size(self) -> Int { @trail.size() - @first_place }

pub fn Grower.copy_stretch(edit self) -> List<Int> {
  stretch = @trail.copy_from(@first_place)
  @effort_left -= stretch.size / moved_cells_per_unit
  stretch
}

// Goes back to a stretch that was copied. Copying it has paid for this too.
pub fn Grower.restore_stretch(edit self, stretch: [Int]) {
  while @trail.size() > @first_place { @trail.step_back() }

  for cell in stretch { @trail.step_to(cell) }
}
