// Grows a trail until it covers the floor, one part at a time.
//
// The tip steps to a free neighbor whenever it has one. When it's stuck it bites: it joins an
// earlier cell, and the loose portion is reversed, which moves the tip and gives up no cell. Bites
// steer the tip toward a free cell. If they don't get it there, the search backs up, and it may
// back up further the longer it has gone without progress. If that gets nowhere either, it starts
// the part over, since its first cell or its first steps may be what's wrong.
//
// Some parts defeat all of those moves, so one that's slow to cover is also woven now and then.
//
// Required links are never undone: the tip follows one as soon as it gets to it, and no bite
// breaks one.
import random { Rng }
import ../grid/floor { Floor }
import ../grid/trail { Trail }
import ../proving/work { Work }
import ../refusing/parts { Part }
import ./flood { Flood, flooded_nodes_per_unit }
import ./progress { Progress }
import ./schedule { Schedule }
import ./weave { weave }

// A step costs one unit of effort, and moving this many cells takes about as long.
const moved_cells_per_unit = 32

// How far beyond the tip the distances to a free cell are measured, so that it can take a detour.
const margin = 4

// A bite moves the tip at most two steps, and many go sideways or back. So the tip gets this many
// for each step to the free cell, and some spare ones, since even a near cell may need a detour.
const bites_per_step = 8
const spare_bites = 16

// The bite with the lowest score is made, and each step from its new tip to the free cell adds
// this.
const score_per_step = 100

// The bites on offer are at most four steps apart, so with this much left to chance, any may win.
// That gets the tip out of places where the nearest bite leads round in a circle.
const score_by_chance = 5 * score_per_step

// This outweighs chance, so the last bite is undone only if no other is as near.
const score_for_undoing = score_by_chance

// Chance adds less than this to a step's score, so it only breaks ties.
const score_per_way_out = 1000

// After backing up, it makes fewer than this many moves at random.
const random_move_limit = 8

// Where a part's trail begins. It's easier to grow from a given cell than to one, so a part with
// just an exit is grown backward from there, and turned round when it's left.
type Beginning = entry | exit | anywhere

fn beginning_of(part: Part) -> Beginning {
  if part.entry is not none { :entry } else if part.exit is not none { :exit } else { :anywhere }
}

type Search {
  trail: Trail,
  effort_left: Int,
  weaving_work: ProofOnly<Work> = proof_only(Work {}),
  // The rest is about the part that's being covered.
  is_in_part: List<Bool>,
  first_place: Size = 0,    // Where its first cell is in the trail.
  full_size: Int = 0,       // The trail's size once it's covered.
  way_out: List<Int> = [],  // These cells are saved for last.
  beginning: Beginning = :entry,
  effort_on_entry: Int = 0,  // What was left when it came to the part.
  schedule: Schedule = Schedule.without_weaving(),
}
  claim every method { @trail.floor.cells == old @trail.floor.cells }
  claim every method { @effort_left <= old @effort_left }

// The last move can cost more than was left, so `effort_left` may be below zero.
pub data Attempt { trail: Trail, effort_left: Int, work: ProofOnly<Work> }

// Returns a trail that covers the parts, or else the longest that was found when effort ran out.
pub fn cover(floor: Floor, parts: [Part], effort: Size, edit rng: Rng) -> Attempt {
  // Each part shares one cell with the part before it.
  require parts.size >= 1 and parts.sum(part => part.cells.size - 1) == floor.size() - 1
  require parts.all(part => part.cells.size >= 1)
  proved require every at in 1..parts.size { parts[at].entry is not none }
  claim result.trail.floor.cells == floor.cells
  claim if parts[0].entry is some(start) { result.trail.order.first() == start }
  claim result.trail.order.size == floor.cells.size or result.effort_left <= 0

  // No effort is thrown away: all that's gone has paid for work.
  claim effort - result.effort_left <= result.work.worth

  // Effort limits the work, apart from setting up and from finishing the last move.
  claim terminates
  claim result.work.cells <= work_per_unit * effort + 500 * (floor.cells.size + 1)

  var search = Search {
    trail: Trail(floor),
    effort_left: effort,
    is_in_part: List.filled(floor.size(), false),
  }

  var flood = Flood(floor.size())
  for at, part in parts {
    invariant (at == 0) == (search.trail.order.size == 0)
    invariant if at > 0 and parts[0].entry is some(start) { search.head() == start }
    invariant if at > 0 {
      search.trail.order.size > parts[..at].sum(each => each.cells.size - 1)
    }

    invariant flood.size() == floor.cells.size and search.effort_left >= -12 * search.dearest_move()
    invariant search.budget_with(flood)
      <= work_per_unit * effort + if at == 0 { 0 } else { floor.cells.size + 1 }

    search.cover_part(part, edit flood, edit rng)
    if search.trail.size() < search.full_size { break }
  }

  spec work = search.work().plus(flood.work)
  Attempt { trail: search.trail, effort_left: search.effort_left, work: proof_only(work) }
}

// A unit of effort pays for at most this many cells to be placed, moved or flooded.
const work_per_unit = 40

// All of its work but that of the flood which steers bites.
spec fn Search.work(self) -> Work { @trail.work.plus(@weaving_work) }

// The work that's been done, and that the remaining effort could pay for.
spec fn Search.budget(self) -> Int { @work().cells + work_per_unit * @effort_left }

spec fn Search.budget_with(self, flood: Flood) -> Int { @budget() + flood.work.cells }

// The effort that's left, and what the work that's been done is worth. It falls only if effort is
// thrown away.
spec fn Search.accounted_for(self) -> Int { @effort_left + @work().worth }

spec fn Search.accounted_for_with(self, flood: Flood) -> Int { @accounted_for() + flood.work.worth }

// No bite or flood costs more effort than this.
spec fn Search.dearest_move(self) -> Int { @trail.floor.cells.size + 1 }

spec fn Search.head(self) -> Int? { @trail.order.first() }

// Whether the trail still begins where it did, unless it's free to begin anywhere.
spec fn Search.keeps_head_of(self, before: Search) -> Bool {
  before.is_head_free() or before.head() is none or @head() == before.head()
}

fn Search.cover_part(edit self, part: Part, edit flood: Flood, edit rng: Rng) {
  proved require flood.size() == @trail.floor.cells.size
  claim if part.entry is some(entry) { @head() == ((old self).head() else entry) }
  claim @full_size == max(old @trail.order.size, 1) - 1 + part.cells.size
  claim @trail.order.size >= @full_size or @effort_left <= 0
  claim flood.size() == (old flood).size()
  claim @effort_left >= min(old @effort_left, -12 * @dearest_move())
  claim @accounted_for_with(flood) >= (old self).accounted_for_with(old flood)

  // The first cell is free of charge, and so is turning the trail round.
  claim @budget_with(flood)
    <= (old self).budget_with(old flood)
      + Int(old @trail.order.size == 0)
      + if part.entry is none { @trail.order.size } else { 0 }

  if @trail.size() == 0 {
    @trail.step_to(part.entry else part.exit else any_possible_end(@trail.floor, part, edit rng))
  }

  @first_place = @trail.size() - 1
  @full_size = @first_place + part.cells.size
  @beginning = beginning_of(part)
  @way_out = if @beginning == :exit { [] } else { part.way_out(@trail.floor) }
  @effort_on_entry = @effort_left
  @schedule = Schedule(@trail.floor, part)

  for cell in part.cells { @is_in_part[cell] = true }
  @fill(part, edit flood, edit rng)
  for cell in part.cells { @is_in_part[cell] = false }
  if @beginning == :exit { @trail.reverse(0, @trail.size()) }
}

fn any_possible_end(floor: Floor, part: Part, edit rng: Rng) -> Int {
  rng.choice(part.cells.filter(cell => floor.linked_to(cell).size < 2))
    else panic("links form no loop, so each chain of them has ends")
}

fn Search.fill(edit self, part: Part, edit flood: Flood, edit rng: Rng) {
  proved require flood.size() == @trail.floor.cells.size
  claim @trail.order.size >= @full_size or @effort_left <= 0
  claim @effort_left >= min(old @effort_left, -12 * @dearest_move())

  claim @keeps_head_of(old self)
  claim @budget_with(flood) <= (old self).budget_with(old flood)
  claim @accounted_for_with(flood) >= (old self).accounted_for_with(old flood)

  var longest = List<Int>(), progress = Progress(0)
  while @trail.size() < @full_size and @effort_left > 0 {
    decreases @effort_left
    invariant @budget_with(flood) <= (old self).budget_with(old flood) - longest.size
    invariant @keeps_head_of(old self)
    invariant if not @is_head_free()
        and (old self).head() is some(head)
        and @first_place == 0
        and longest.size > 0 {
      longest[0] == head
    }

    // A pass pays its one unit for a step, or else for the flood that looks for a free cell.
    invariant @accounted_for_with(flood) >= (old self).accounted_for_with(old flood)

    @effort_left -= 1
    if (@required_step() else @best_step(edit rng)) is some(cell) {
      @trail.step_to(cell)
    } else if not @bite_toward_free_cell(@effort_for_bites(), edit flood, edit rng) {
      if @trail.size() - @first_place > longest.size {
        longest = @trail.copy_from(@first_place)
        @effort_left -= longest.size / moved_cells_per_unit
      }

      spent = @spent()
      progress.add_setback(@trail.size(), spent)
      if @effort_left > 0 and @schedule.is_due(spent) {
        turn = @schedule.take_turn(spent)
        @try_weaving(part, min(turn, @effort_left), edit rng)
      } else if progress.has_stalled(spent) {
        @start_over(part, edit rng)
        progress = Progress(spent)
      } else {
        @back_up(progress.setbacks, edit rng)
      }
    }
  }

  if @trail.size() - @first_place < longest.size {
    while @trail.size() > @first_place { @trail.step_back() }

    for cell in longest { @trail.step_to(cell) }
  }
}

// If weaving finds a route over the part, the trail takes that in place of what it had there.
fn Search.try_weaving(edit self, part: Part, allowance: Int, edit rng: Rng) {
  proved require 0 <= allowance <= @effort_left
  claim @effort_left >= -4 * @dearest_move()
  claim @keeps_head_of(old self)
  claim @budget() <= (old self).budget()
  claim @accounted_for() >= (old self).accounted_for()

  woven = weave(@trail.floor, part, allowance, edit rng)
  @effort_left -= allowance - woven.effort_left
  @weaving_work = proof_only(@weaving_work.plus(woven.work))
  var route = woven.route else return

  if @beginning == :exit { route.reverse() }
  kept = if @is_head_free() { 0 } else { 1 }
  while @trail.size() > @first_place + kept { @trail.step_back() }

  for cell in route[kept..] {
    invariant @keeps_head_of(old self)

    @effort_left -= 1
    @trail.step_to(cell)
  }
}

fn Search.is_head_free(self) -> Bool { @beginning == :anywhere }

fn Search.is_free(self, cell: Int) -> Bool { @is_in_part[cell] and not @trail.has(cell) }

fn Search.is_visited(self, cell: Int) -> Bool { @is_in_part[cell] and @trail.has(cell) }

fn Search.can_enter(self, cell: Int) -> Bool {
  cells_left = @full_size - @trail.size()
  if cells_left <= @way_out.size { return cell == @way_out[@way_out.size - cells_left] }

  // The middle of a chain has no other neighbors, so it's enough to keep out of its ends.
  @is_free(cell) and @way_out.first() != cell and @way_out.last() != cell
}

// The cell that a link says has to come next, if any.
fn Search.required_step(self) -> Int? {
  Int(try @trail.floor.linked_to(@trail.tip()).first_where(cell => @is_free(cell)))
}

// Picks the free neighbor with the fewest ways out, since that's the likeliest to be cut off.
fn Search.best_step(self, edit rng: Rng) -> Int? {
  var best: Int? = none, best_score = Int.max_value()
  for cell in @trail.floor.neighbors(@trail.tip()) {
    if not @can_enter(cell) { continue }
    ways_out = @trail.floor.neighbors(cell).count(neighbor => @is_free(neighbor))
    score = ways_out * score_per_way_out + rng.below(score_per_way_out)
    if score < best_score { (best, best_score) = (cell, score) }
  }

  best
}

// The effort that has gone on this part.
fn Search.spent(self) -> Size { @effort_on_entry - @effort_left }

// One run of bites over a large part can cost far more than the trail's share of the effort, so it
// has to stop when it's weaving's turn.
fn Search.effort_for_bites(self) -> Int { @schedule.effort_until_due(@spent()) else @effort_left }

// Returns whether the tip got to where it can step again. No bite begins once the allowance is
// spent.
fn Search.bite_toward_free_cell(
  edit self,
  allowance: Int,
  edit flood: Flood,
  edit rng: Rng,
) -> Bool {
  proved require flood.size() == @trail.floor.cells.size
  claim flood.size() == (old flood).size()
  claim @effort_left >= min(old @effort_left, 0) - @dearest_move()

  claim @keeps_head_of(old self)
  claim @budget_with(flood) <= (old self).budget_with(old flood) + 2
  claim @accounted_for_with(flood) > (old self).accounted_for_with(old flood)

  reserve = max(@effort_left - allowance, 0)
  distance = @aim_at_free_cell(edit flood) else return false
  var came_from: Int? = none
  for _ in 0..bites_per_step * distance + spare_bites {
    invariant @accounted_for_with(flood) > (old self).accounted_for_with(old flood)

    if @effort_left <= reserve { break }
    tip = @trail.tip()
    @bite(@best_bite(flood, came_from, edit rng) else return false)
    if @trail.floor.neighbors(@trail.tip()).any(cell => @can_enter(cell)) { return true }
    came_from = tip
  }

  false
}

// Floods the floor from the nearest free cell that bites could lead to, and returns its distance
// from the tip. A bite never changes the tip's color on a checkerboard, so that distance is odd.
fn Search.aim_at_free_cell(edit self, edit flood: Flood) -> Int? {
  claim flood.size() == (old flood).size() and @effort_left >= old @effort_left - flood.size()
  claim @budget_with(flood) <= (old self).budget_with(old flood) + 2
  claim @accounted_for_with(flood) > (old self).accounted_for_with(old flood)

  floor = @trail.floor
  found = flood.spread(
    @trail.tip(),
    (cell, _, edit beside) => @list_beside(cell, edit beside),
    (cell, distance) => {
      distance % 2 == 1
        and @can_enter(cell)
        and floor.neighbors(cell).any(neighbor => @is_visited(neighbor))
    },
  )

  @effort_left -= flood.reached.size / flooded_nodes_per_unit
  target = try found
  tip_distance = flood.distance_to(target) else panic("the flood reached its goal")
  _ = flood.spread(
    target,
    (cell, _, edit beside) => @list_beside(cell, edit beside),
    (_, distance) => distance > tip_distance + margin,
  )
  @effort_left -= flood.reached.size / flooded_nodes_per_unit
  tip_distance
}

// A flood stays in the part.
fn Search.list_beside(self, cell: Int, edit beside: List<Int>) {
  for neighbor in @trail.floor.neighbors(cell) {
    if @is_in_part[neighbor] { beside.push(neighbor) }
  }
}

// Returns the place of the cell that would become the tip. It favors those that are near the
// flood's source, and avoids undoing the last bite.
fn Search.best_bite(self, flood: Flood, came_from: Int?, edit rng: Rng) -> Int? {
  claim result != 0

  var best: Int? = none, best_score = Int.max_value()
  for neighbor in @trail.floor.neighbors(@trail.tip()) {
    place = @place_after_bite(neighbor) else continue
    new_tip = @trail.order[place]
    distance = flood.distance_to(new_tip) else @trail.floor.size()
    penalty = if came_from == new_tip { score_for_undoing } else { 0 }
    score = distance * score_per_step + rng.below(score_by_chance) + penalty
    if score < best_score { (best, best_score) = (place, score) }
  }

  best
}

// Where the loose portion would begin if the tip joined this neighbor, or none if it can't.
fn Search.place_after_bite(self, neighbor: Int) -> Int? {
  claim if result is some(place) { place != 0 }

  if not @is_visited(neighbor) { return none }
  place = @trail.place_of(neighbor) + 1
  if place == @trail.size() - 1 { return none }
  if @trail.floor.are_linked(neighbor, @trail.order[place]) { none } else { place }
}

fn Search.bite(edit self, place: Int) {
  claim @budget() <= (old self).budget()
  claim @accounted_for() >= (old self).accounted_for()

  @effort_left -= 1 + (@trail.size() - place) / moved_cells_per_unit
  @trail.reverse(place, @trail.size())
}

// Gives up some cells, and moves at random so that the trail doesn't just grow back as it was.
fn Search.back_up(edit self, setbacks: Int, edit rng: Rng) {
  claim @effort_left >= old @effort_left - 8 * @dearest_move()
  claim @keeps_head_of(old self)
  claim @budget() <= (old self).budget() + 7
  claim @accounted_for() >= (old self).accounted_for()

  // The chance of giving up k cells or more is about 1/k, so small and large tries cost alike.
  count = min(4 * setbacks / rng.between(1, 4 * setbacks), @trail.size() - 1 - @first_place)

  // Trading the head for the tip lets a bad choice of first cell be undone.
  if @is_head_free() and rng.below(2) == 0 { @bite(0) }
  for given_up in 0..count {
    invariant @keeps_head_of(old self) and @trail.order.size == old @trail.order.size - given_up

    @trail.step_back()
  }

  while @required_step() is not none and @trail.size() > @first_place + 1 {
    invariant @keeps_head_of(old self)

    @trail.step_back()
  }

  for moves in 0..rng.below(random_move_limit) {
    invariant @keeps_head_of(old self)
    invariant @effort_left >= old @effort_left - (moves + 1) * @dearest_move()
    invariant @budget() <= (old self).budget() + moves

    if @trail.size() < @full_size { @move_at_random(edit rng) }
  }
}

// Gives up all of the part but its first cell, and chooses that afresh if it's free.
fn Search.start_over(edit self, part: Part, edit rng: Rng) {
  claim @keeps_head_of(old self)
  claim @budget() <= (old self).budget() + 1
  claim @accounted_for() >= (old self).accounted_for()

  while @trail.size() > @first_place + 1 { @trail.step_back() }

  if @is_head_free() {
    @trail.step_back()
    @trail.step_to(any_possible_end(@trail.floor, part, edit rng))
  }
}

// Some routes need a step that `best_step` would never pick.
fn Search.move_at_random(edit self, edit rng: Rng) {
  claim @effort_left >= old @effort_left - @dearest_move()
  claim @keeps_head_of(old self)
  claim @budget() <= (old self).budget() + 1
  claim @accounted_for() >= (old self).accounted_for()

  neighbors = @trail.floor.neighbors(@trail.tip())
  cell = @required_step() else Int(neighbors[rng.below(neighbors.size)])
  if @can_enter(cell) {
    @trail.step_to(cell)
  } else if @place_after_bite(cell) is some(place) {
    @bite(place)
  }
}
