// Grows a trail until it covers the floor, one part at a time. This module decides which move comes
// next, and others make them.
//
// The tip steps to a free neighbor whenever it has one. When it's stuck, bites steer it toward a
// free cell. If they don't get it there, the search backs up, and it may back up further the longer
// it has gone without progress. If that gets nowhere either, it starts the part over, since its
// first cell or its first steps may be what's wrong.
//
// Some parts defeat all of those moves, so one that's slow to cover is also woven now and then.
import random { Rng }
import ../grid/floor { Floor }
import ../grid/trail { Trail }
import ../proving/work { Work, work_per_unit }
import ../refusing/parts { Part }
import ./bites { bite_toward_free_cell }
import ./flood { Flood }
import ./grower { Grower }
import ./longest { Longest }
import ./progress { Progress }
import ./schedule { Schedule }
import ./weave { weave }

type Search {
  grower: Grower,
  flood: Flood,  // It steers the bites.
  weaving_work: ProofOnly<Work> = proof_only(Work {}),
  // These are about the part that's being covered.
  progress: Progress = Progress(0),
  schedule: Schedule = Schedule.without_weaving(),
}
  claim @flood.size() == @grower.trail.floor.cells.size
  claim every method { @grower.trail.floor.cells == old @grower.trail.floor.cells }
  claim every method { @grower.effort_left <= old @grower.effort_left }

spec fn Search.work(self) -> Work { @grower.trail.work.plus(@flood.work).plus(@weaving_work) }

// The work that's been done, and that the remaining effort could pay for.
spec fn Search.budget(self) -> Int { @work().cells + work_per_unit * @grower.effort_left }

// The effort that's left, and what the work that's been done is worth. It falls only if effort is
// thrown away.
spec fn Search.accounted_for(self) -> Int { @grower.effort_left + @work().worth }

// The last move can cost more than was left, so `effort_left` may be below zero.
pub data Attempt { trail: Trail, effort_left: Int, work: ProofOnly<Work> }

// Returns a trail that covers the parts, or else the longest that was found when effort ran out.
pub fn cover(floor: Floor, parts: [Part], effort: Size, edit rng: Rng) -> Attempt {
  // Each part shares one cell with the part before it.
  require parts.size >= 1 and parts.sum(part => part.cells.size - 1) == floor.size() - 1
  require parts.all(part => part.cells.size >= 1)
  proved require every at in 1..parts.size { parts[at].entry is not none }
  claim result.trail.floor.cells == floor.cells
  claim if parts[0].entry is some(start) { result.trail.order.first() == start }
  claim result.trail.order.size == floor.cells.size or result.effort_left <= 0

  // No effort is thrown away: all that's gone has paid for work.
  claim effort - result.effort_left <= result.work.worth

  // Effort limits the work, apart from setting up and from finishing the last move.
  claim terminates
  claim result.work.cells <= work_per_unit * effort + 500 * (floor.cells.size + 1)

  var search = Search(floor, effort)
  for at, part in parts {
    invariant (at == 0) == (search.grower.trail.order.size == 0)
    invariant if at > 0 and parts[0].entry is some(start) { search.grower.head() == start }
    invariant if at > 0 {
      search.grower.trail.order.size > parts[..at].sum(each => each.cells.size - 1)
    }

    invariant search.grower.effort_left >= -12 * search.grower.dearest_move()
    invariant search.budget()
      <= work_per_unit * effort + if at == 0 { 0 } else { floor.cells.size + 1 }

    search.cover_part(part, edit rng)
    if not search.grower.has_covered_part() { break }
  }

  spec work = search.work()
  effort_left = search.grower.effort_left
  Attempt { trail: search.grower.into_trail(), effort_left, work: proof_only(work) }
}

fn Search.new(floor: Floor, effort: Size) -> Search {
  Search { grower: Grower(floor, effort), flood: Flood(floor.size()) }
}

fn Search.cover_part(edit self, part: Part, edit rng: Rng) {
  spec before = old @grower

  claim if part.entry is some(entry) { @grower.head() == (before.head() else entry) }
  claim @grower.full_size == max(before.trail.order.size, 1) - 1 + part.cells.size
  claim @grower.has_covered_part() or @grower.effort_left <= 0
  claim @grower.effort_left >= min(before.effort_left, -12 * @grower.dearest_move())
  claim @accounted_for() >= (old self).accounted_for()

  // The first cell is free of charge, and so is turning the trail round.
  claim @budget()
    <= (old self).budget()
      + Int(before.trail.order.size == 0)
      + if part.entry is none { @grower.trail.order.size } else { 0 }

  @progress = Progress(0)
  @schedule = Schedule(@grower.trail.floor, part)
  @grower.enter(part, edit rng)
  @fill(part, edit rng)
  @grower.leave(part)
}

fn Search.fill(edit self, part: Part, edit rng: Rng) {
  claim @grower.has_covered_part() or @grower.effort_left <= 0
  claim @grower.effort_left >= min(old @grower.effort_left, -12 * @grower.dearest_move())
  claim @grower.keeps_head_of(old @grower)
  claim @budget() <= (old self).budget()
  claim @accounted_for() >= (old self).accounted_for()

  var longest = Longest()
  while not @grower.has_covered_part() and @grower.effort_left > 0 {
    decreases @grower.effort_left
    invariant @budget() <= (old self).budget() - longest.cells.size
    invariant @accounted_for() >= (old self).accounted_for()
    invariant @grower.keeps_head_of(old @grower)
    invariant longest.shares_head_with(@grower)

    if @grower.step(edit rng) or @try_biting(edit rng) { continue }
    longest.note(edit @grower)
    @recover(part, edit rng)
  }

  longest.restore(edit @grower)
}

// Returns false if the tip is still stuck.
fn Search.try_biting(edit self, edit rng: Rng) -> Bool {
  // One run of bites over a large part can cost far more than the trail's share of the effort, so
  // it has to stop when it's weaving's turn.
  allowance = @schedule.effort_until_due(@grower.spent()) else @grower.effort_left
  bite_toward_free_cell(edit @grower, edit @flood, allowance, edit rng)
}

// Weaves, starts over or backs up, when the tip is stuck and bites haven't freed it.
fn Search.recover(edit self, part: Part, edit rng: Rng) {
  spent = @grower.spent()
  @progress.add_setback(@grower.trail.size(), spent)
  if @grower.effort_left > 0 and @schedule.is_due(spent) {
    turn = @schedule.take_turn(spent)
    @try_weaving(part, min(turn, @grower.effort_left), edit rng)
  } else if @progress.has_stalled(spent) {
    @grower.start_over(part, edit rng)
    @progress = Progress(spent)
  } else {
    @grower.back_up(@progress.setbacks, edit rng)
  }
}

// If weaving finds a route over the part, the trail takes it.
fn Search.try_weaving(edit self, part: Part, allowance: Int, edit rng: Rng) {
  proved require 0 <= allowance <= @grower.effort_left
  claim @grower.effort_left >= -4 * @grower.dearest_move()
  claim @grower.keeps_head_of(old @grower)
  claim @budget() <= (old self).budget()
  claim @accounted_for() >= (old self).accounted_for()

  woven = weave(@grower.trail.floor, part, allowance, edit rng)
  @grower.spend(allowance - woven.effort_left)
  @weaving_work = proof_only(@weaving_work.plus(woven.work))
  if woven.route is some(route) { @grower.take_route(route) }
}
