// Stirs a complete route with random moves, and steers it toward a number of turns by simulated
// annealing.
import random { Rng }
import ../grid/trail { Trail }
import ./move { End, Move, end_move, reconnection }

// One try in this many moves an end, if there's one that's free.
const end_move_rarity = 16

// A move that spans more cells than this is made less often, in proportion, so that the time for a
// try doesn't grow with the region.
const cheap_span = 512

// A move that takes the count n turns further from its goal is made with a chance of
// e^(-n * strictness). Strictness rises from round to round, between these two.
const first_strictness = 0.5
const last_strictness = 3.0

pub data Goal {
  turns: Int?,  // With none, the route is just stirred.
  free_ends: List<End>,
}

fn Goal.gap(self, turns: Int) -> Int {
  if @turns is some(wanted) { (turns - wanted).abs() } else { 0 }
}

// Tries one move for each cell in each round. It stops early at the goal, though not in the first
// eighth of the rounds, which stir away the habits of the search. If it never gets there, it leaves
// the closest route that it had between rounds.
pub fn reshape(edit trail: Trail, goal: Goal, rounds: Size, edit rng: Rng) {
  claim trail.floor.cells == old trail.floor.cells and trail.order.size == old trail.order.size

  if trail.size() < 4 { return }  // Such a route has only one shape.

  var turns: Int = trail.path().turns
  var closest = trail, closest_gap = goal.gap(turns)
  for round in 0..rounds {
    strictness = first_strictness + (last_strictness - first_strictness) * F64(round) / F64(rounds)

    // Going along the trail in order keeps the cells that are looked at in the processor's cache.
    for cut in 0..trail.size() {
      if round > rounds / 8 and goal.gap(turns) == 0 { return }
      move = propose(trail, cut, goal, edit rng) else continue
      if move.span() > cheap_span and rng.below(move.span()) >= cheap_span { continue }

      new_turns = turns + move.turns_gained(trail)
      setback = goal.gap(new_turns) - goal.gap(turns)
      if setback <= 0 or rng.chance((-strictness * F64(setback)).exp()) {
        move.apply(edit trail)
        turns = new_turns
      }
    }

    if goal.gap(turns) <= closest_gap { (closest, closest_gap) = (copy trail, goal.gap(turns)) }
  }

  trail = closest
}

fn propose(trail: Trail, cut: Int, goal: Goal, edit rng: Rng) -> Move? {
  if rng.below(end_move_rarity) == 0 and rng.choice(goal.free_ends) is some(end) {
    end_move(trail, end, edit rng)
  } else {
    reconnection(trail, cut, edit rng)
  }
}
