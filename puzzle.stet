// A number-trail puzzle, and the mistakes that its clues can have.
import ./cell { Cell }
import ./floor { Floor }

// An answer reaches the cell at this number, counting from 1.
pub data Clue { cell: Cell, number: Int }

Clue is Shown {
  fn text(self) -> Text { "{@number} at {@cell}" }
}

// An answer is a route over the region that uses every link and reaches every clue.
pub data Puzzle { region: List<Cell>, clues: List<Clue> = [], links: List<(Cell, Cell)> = [] }

pub type BadClue =
  | outside_region(Clue)
  | out_of_range(Clue)       // Its number is below 1, or above the count of cells.
  | two_numbers(Clue, Clue)  // These have the same cell.
  | two_cells(Clue, Clue)    // These have the same number.

BadClue is Shown {
  fn text(self) -> Text {
    match self {
      :outside_region(clue) => "the clue {clue} isn't in the region"
      :out_of_range(clue) => "the clue {clue} isn't a number from 1 to the count of cells"
      :two_numbers(a, b) => "the clues {a} and {b} give one cell two numbers"
      :two_cells(a, b) => "the clues {a} and {b} give one number two cells"
    }
  }
}

// For each place in an answer, returns the cell that a clue puts there, if any.
pub fn given_cells(clues: [Clue], floor: Floor) -> List<Int?> fails BadClue {
  var given: List<Int?> = List.filled(floor.size(), none)
  var numbers: List<Int?> = List.filled(floor.size(), none)

  // They're sorted so that their order can't change which one is named.
  for clue in clues.sorted_by(each => (each.number, each.cell.y, each.cell.x)) {
    cell = floor.number_of(clue.cell) catch _ { fail :outside_region(clue) }
    if not (1 <= clue.number <= floor.size()) { fail :out_of_range(clue) }
    if numbers[cell] is some(number) and number != clue.number {
      fail :two_numbers(Clue { ..clue, number }, clue)
    }

    if given[clue.number - 1] is some(other) and other != cell {
      fail :two_cells(Clue { ..clue, cell: floor.cells[other] }, clue)
    }

    numbers[cell] = clue.number
    given[clue.number - 1] = cell
  }

  given
}

// Puts links, and the two cells of each, in reading order.
pub fn in_reading_order(links: [(Cell, Cell)]) -> List<(Cell, Cell)> {
  links
    .map(((a, b)) => if (b.y, b.x) < (a.y, a.x) { (b, a) } else { (a, b) })
    .sorted_by(((a, b)) => (a.y, a.x, b.y, b.x))
}
