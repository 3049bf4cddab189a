// The moves that turn one route into another over the same cells. None breaks a required link.
import random { Rng }
import ../grid/path { is_corner }
import ../grid/trail { Trail, place_before_exchange }

// Each number is a cut, which parts the cell at that place from the one before it.
pub type Move = reverse(Int, Int) | exchange(Int, Int, Int, Int)

pub type End = head | tip

// Tries to join one end of the trail to a random neighbor.
pub fn end_move(trail: Trail, end: End, edit rng: Rng) -> Move? {
  (from, to) = match end {
    :head => (0, random_neighbor(trail, 0, edit rng))
    :tip => (random_neighbor(trail, trail.size() - 1, edit rng) + 1, trail.size())
  }

  cut = if end == :head { to } else { from }
  if to - from > 1 and can_cut(trail, cut) { :reverse(from, to) } else { none }
}

// Tries to reconnect the trail at a cut, and leaves its ends alone. Where two steps run
// along opposite sides of a 2 by 2 block, they can be traded for the block's other two sides.
pub fn reconnection(trail: Trail, cut: Int, edit rng: Rng) -> Move? {
  if not can_cut(trail, cut) { return none }
  across = random_neighbor(trail, cut - 1, edit rng)

  // If the two steps go the same way, the trade just reverses what's between them.
  if (across + 1 - cut).abs() > 1
      and can_cut(trail, across + 1)
      and trail.can_join(cut, across + 1) {
    return :reverse(min(cut, across + 1), max(cut, across + 1))
  }

  // Otherwise it closes that into a loop, and a second trade has to splice the loop back in.
  if not is_opposing(trail, cut, across) { return none }
  (low, high) = (min(cut, across), max(cut, across))
  inner = rng.between(low + 1, high - 1)
  outer = random_neighbor(trail, inner - 1, edit rng)
  if low <= outer <= high or not can_cut(trail, inner) or not is_opposing(trail, inner, outer) {
    return none
  }

  if outer < low { :exchange(outer, low, inner, high) } else { :exchange(low, inner, high, outer) }
}

// The place of a random neighbor of the cell at this place.
fn random_neighbor(trail: Trail, place: Int, edit rng: Rng) -> Int {
  neighbors = trail.floor.neighbors(trail.order[place])
  trail.place_of(neighbors[rng.below(neighbors.size)])
}

fn can_cut(trail: Trail, cut: Int) -> Bool {
  1 <= cut < trail.size() and not trail.floor.are_linked(trail.order[cut - 1], trail.order[cut])
}

// Whether the step into `across` can be cut, and runs beside the step into `cut` the other way. The
// cells at `cut - 1` and `across` are known to be neighbors.
fn is_opposing(trail: Trail, cut: Int, across: Int) -> Bool {
  across != cut and can_cut(trail, across) and trail.can_join(cut, across - 1)
}

pub fn Move.apply(self, edit trail: Trail) {
  match self {
    :reverse(from, to) => trail.reverse(from, to)
    :exchange(a, b, c, d) => trail.exchange(a, b, c, d)
  }
}

// How many cells the move gives a new place.
pub fn Move.span(self) -> Int {
  match self {
    :reverse(from, to) | :exchange(from, _, _, to) => to - from
  }
}

// How many turns the trail would gain. Only the cells beside a cut can change.
pub fn Move.turns_gained(self, trail: Trail) -> Int {
  match self {
    :reverse(from, to) => {
      after =
        turns_beside(trail, [from, to], at => if from <= at < to { from + to - 1 - at } else { at })
      after - turns_beside(trail, [from, to], at => at)
    }
    :exchange(a, b, c, d) => {
      after = turns_beside(
        trail,
        [a, a + d - c, a + d - b, d],
        at => place_before_exchange(at, a, b, c, d),
      )
      after - turns_beside(trail, [a, b, c, d], at => at)
    }
  }
}

// Counts the turns on both sides of some ascending cuts, in a trail whose cell at each place is the
// one that this trail has at `source(place)`.
fn turns_beside(trail: Trail, cuts: [Int], source: fn(Int) -> Int) -> Int {
  var turns = 0, uncounted = 1
  for cut in cuts {
    for at in max(cut - 1, uncounted)..min(cut + 1, trail.size() - 1) {
      turns += Int(is_corner(trail.cell_at(source(at - 1)), trail.cell_at(source(at + 1))))
    }

    uncounted = cut + 1
  }

  turns
}
