// Finds the cells that are within reach of the clues. That keeps the candidates for a large floor
// to a few for each cell, so long as its clues aren't far apart.
import ../grid/floor { Floor }
import ../proving/tour { Tour }
import ./marks { Marks }

// For each place, returns the cells that a walk could be at, if it may repeat cells but has to be
// at each cell of `given` at that one's place. Each cell that it lists takes one unit of effort,
// and it returns none if that runs out.
pub fn cells_in_reach(floor: Floor, given: [Int?], edit effort_left: Int) -> List<List<Int>>? {
  claim effort_left <= old effort_left and (result is not none or effort_left <= 0)
  claim terminates

  // No answer is left out.
  claim every tour: Tour {
    if result is some(cells_at) and floor.allows(tour) and tour.meets(given) {
      tour.picks_from(cells_at)
    }
  }

  var cells_at = List.filled(floor.size(), List<Int>()), marks = Marks(floor.size())
  var beside = List<Int>()
  first = given.find_where(cell => cell is not none) else 0
  for place in first..floor.size() {
    invariant every tour: Tour {
      if floor.allows(tour) and tour.meets(given) {
        every at in first..place { cells_at[at].has(tour.order[at]) }
      }
    }

    if effort_left <= 0 { return none }
    cells_at[place] = if given[place] is some(cell) {
      [cell]
    } else if place == 0 {
      floor.all_numbers()
    } else {
      cells_beside(cells_at[place - 1], floor, edit marks, edit beside)
    }

    prove every tour: Tour {
      if floor.allows(tour) and tour.meets(given) { cells_at[place].has(tour.order[place]) }
    } by {
      prove place == 0 or floor.may_step(tour.order[place - 1], tour.order[place])
    }

    effort_left -= cells_at[place].size
  }

  for place in reverse 0..floor.size() - 1 {
    invariant every tour: Tour {
      if floor.allows(tour) and tour.meets(given) {
        every at in min(first, place)..tour.size() { cells_at[at].has(tour.order[at]) }
      }
    }

    if effort_left <= 0 { return none }
    prove every tour: Tour {
      if floor.allows(tour) {
        floor.may_step(tour.order[place], tour.order[place + 1])
          and floor.may_step(tour.order[place + 1], tour.order[place])
      }
    }

    if place < first {
      cells_at[place] = cells_beside(cells_at[place + 1], floor, edit marks, edit beside)
      effort_left -= cells_at[place].size
    } else {
      marks.set_to(cells_at[place + 1])
      keep_those_beside(edit cells_at[place], marks, floor)
    }
  }

  cells_at
}

// `listed` and `beside` are just room to work in. The result is a copy, which has no spare
// capacity.
fn cells_beside(
  cells: [Int],
  floor: Floor,
  edit listed: Marks,
  edit beside: List<Int>,
) -> List<Int> {
  claim every cell in cells {
    every other: Int {
      if floor.may_step(cell, other) { result.has(other) }
    }
  }

  beside.clear()
  listed.clear()
  for done, cell in cells {
    for at, neighbor in floor.neighbors(cell) {
      invariant every other: Int { not listed.holds(other) or beside.has(other) }
      invariant every other in floor.neighbors(cell)[..at] { listed.holds(other) }
      invariant every earlier in cells[..done] {
        every other: Int {
          if floor.may_step(earlier, other) { listed.holds(other) }
        }
      }

      if not listed.has(neighbor) {
        listed.add(neighbor)
        beside.push(neighbor)
      }
    }
  }

  copy beside
}

fn keep_those_beside(edit cells: List<Int>, marks: Marks, floor: Floor) {
  claim every cell in old cells {
    every other: Int {
      if floor.may_step(cell, other) and marks.holds(other) { cells.has(cell) }
    }
  }

  cells.retain(cell => floor.neighbors(cell).any(other => marks.has(other)))
}
