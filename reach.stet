// Finds the cells that are within reach of the clues. That keeps the candidates for a large floor
// to a few for each cell, so long as its clues aren't far apart.
import ./floor { Floor }
import ./marks { Marks }

// For each place, returns the cells that a walk could be at, if it may repeat cells but has to be
// at each cell of `given` at that one's place. Each cell that it lists takes one unit of effort,
// and it returns none if that runs out.
pub fn cells_in_reach(floor: Floor, given: [Int?], edit effort_left: Int) -> List<List<Int>>? {
  var cells_at = List.filled(floor.size(), List<Int>()), marks = Marks(floor.size())
  first = given.find_where(cell => cell is not none) else 0
  for place in first..floor.size() {
    if effort_left <= 0 { return none }
    cells_at[place] = if given[place] is some(cell) {
      [cell]
    } else if place == 0 {
      List.filled_by(floor.size(), cell => cell)
    } else {
      cells_beside(cells_at[place - 1], floor, edit marks)
    }

    effort_left -= cells_at[place].size
  }

  for place in reverse 0..floor.size() - 1 {
    if effort_left <= 0 { return none }
    if place < first {
      cells_at[place] = cells_beside(cells_at[place + 1], floor, edit marks)
      effort_left -= cells_at[place].size
    } else {
      marks.set_to(cells_at[place + 1])
      cells_at[place].retain(cell => floor.neighbors(cell).any(next => marks.has(next)))
    }
  }

  cells_at
}

// `listed` is just room to work in.
fn cells_beside(cells: [Int], floor: Floor, edit listed: Marks) -> List<Int> {
  var beside = List<Int>()
  listed.clear()
  for cell in cells {
    for neighbor in floor.neighbors(cell) {
      if not listed.has(neighbor) {
        listed.add(neighbor)
        beside.push(neighbor)
      }
    }
  }

  beside
}
