// When the trail hands a part over to weaving, and for how long. Each moment is given as the effort
// that has been spent on the part by then.
import ../grid/floor { Floor }
import ../refusing/parts { Part }

// A part is first woven when it has taken this much effort for each cell, which few open ones do.
const effort_per_cell_before_weaving = 32

// Weaving's next turn is due at this moment. With none, the part is never woven.
pub type Schedule { due_at: Int? }

pub fn Schedule.without_weaving() -> Schedule { Schedule { due_at: none } }

pub fn Schedule.new(floor: Floor, part: Part) -> Schedule {
  // A plain square doesn't need weaving, and its seeds have to keep giving the routes that people
  // have printed.
  if part.entry is none and part.exit is none and floor.is_plain_square() {
    return Schedule.without_weaving()
  }

  Schedule { due_at: effort_per_cell_before_weaving * part.cells.size }
}

// It's none if no turn will come, and below zero if one is overdue.
pub fn Schedule.effort_until_due(self, spent: Size) -> Int? {
  @due_at.map(due_at => due_at - spent)
}

pub fn Schedule.is_due(self, spent: Size) -> Bool { @due_at is some(due_at) and due_at <= spent }

// Returns the effort for a turn of weaving, which is twice all that has been spent. The trail then
// gets half as much before the next turn, so weaving has two thirds of the effort.
pub fn Schedule.take_turn(edit self, spent: Size) -> Int {
  turn = 2 * spent
  @due_at = spent + turn + turn / 2
  turn
}
