// Looks at what's left of the floor once the given ends are taken out. The rest of a route is one
// path over those cells, so they have to be in one piece, and it has to start or stop in each of
// their dead ends.
import ../grid/cell { Cell }
import ../grid/floor { Floor }
import ../proving/tour { Tour, flag_stays }
import ./doorways
import ./parts
import ./refusal { Refusal }

pub fn check(floor: Floor, start: Int?, end: Int?) fails Refusal {
  claim every tour: Tour {
    if floor.allows(tour) and tour.has_ends(start, end) { succeeds }
  }

  // The cells that are called cut off are on different sides of the given ends.
  claim if fails :cut_off_by_ends(a, b) {
    any side: List<Bool> { are_apart(floor, side, start, end, a, b) }
  }

  // With no given end, what's left is the whole floor, which has been looked at already.
  if start is none and end is none { return }

  is_given = List.filled_by(floor.size(), cell => start == cell or end == cell)
  first = is_given.find(false) else return

  reached = floor.reached_from(first, is_given)
  prove every tour: Tour {
    if floor.allows(tour) and tour.has_ends(start, end) {
      every cell in 0..reached.size { reached[cell] }
    }
  } by {
    flag_stays(tour, reached, Int(start is not none), tour.size() - Int(end is not none))
  }

  if reached.find(false) is some(apart) {
    prove are_apart(floor, reached, start, end, floor.cells[first], floor.cells[apart])
    fail :cut_off_by_ends(floor.cells[first], floor.cells[apart])
  }

  dead_ends = parts.find_dead_ends(floor, first, [start, end].filter_map(cell => cell))
  if not can_serve_all(floor, dead_ends, start, end) {
    if not doorways.are_dead_ends_left(floor, dead_ends, start, end) {
      panic("the dead ends aren't real")
    }

    fail :dead_ends_left_by_ends(parts.one_cell_of_each(dead_ends, floor))
  }
}

// Whether each dead end can have an end of the route to itself. There's never just one.
fn can_serve_all(floor: Floor, dead_ends: [List<Int>], start: Int?, end: Int?) -> Bool {
  claim every tour: Tour {
    if floor.allows(tour)
        and tour.has_ends(start, end)
        and tour.serves_each(dead_ends, start, end) {
      result
    }
  }

  [a, b] = dead_ends else return dead_ends.size < 2
  (can_serve(floor, a, start) and can_serve(floor, b, end))
    or (can_serve(floor, b, start) and can_serve(floor, a, end))
}

// A free end can serve any dead end, and a given one only those that it can step straight into.
fn can_serve(floor: Floor, dead_end: [Int], own_end: Int?) -> Bool {
  claim if own_end is some(given) and dead_end.any(cell => floor.may_step(given, cell)) { result }

  given = own_end else return true
  floor.neighbors(given).any(cell => dead_end.has(cell))
}

// Whether `a` is on this side and `b` isn't, neither is a given end, and only those lead off it.
spec fn are_apart(floor: Floor, side: [Bool], start: Int?, end: Int?, a: Cell, b: Cell) -> Bool {
  side.size == floor.cells.size
    and (any cell in 0..side.size {
      floor.cells[cell] == a and side[cell] and start != cell and end != cell
    })
    and (any cell in 0..side.size {
      floor.cells[cell] == b and not side[cell] and start != cell and end != cell
    })
    and every from in 0..side.size {
      every to in 0..side.size {
        if side[from] and not side[to] and floor.may_step(from, to) { start == from or end == from }
      }
    }
}
