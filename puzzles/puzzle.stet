// A number-trail puzzle, and the mistakes that its clues can have.
import ../grid/cell { Cell, reading_order }
import ../grid/floor { Floor }

// An answer reaches the cell at this number, counting from 1.
pub data Clue { cell: Cell, number: Int }

Clue is Shown {
  fn text(self) -> Text { "{@number} at {@cell}" }
}

// An answer is a route over the region that uses every link and reaches every clue.
pub data Puzzle { region: List<Cell>, clues: List<Clue> = [], links: List<(Cell, Cell)> = [] }

pub type BadClue =
  | outside_region(Clue)
  | out_of_range(Clue)       // Its number is below 1, or above the count of cells.
  | two_numbers(Clue, Clue)  // These have the same cell.
  | two_cells(Clue, Clue)    // These have the same number.

BadClue is Shown {
  fn text(self) -> Text {
    match self {
      :outside_region(clue) => "the clue {clue} isn't in the region"
      :out_of_range(clue) => "the clue {clue} isn't a number from 1 to the count of cells"
      :two_numbers(a, b) => "the clues {a} and {b} give one cell two numbers"
      :two_cells(a, b) => "the clues {a} and {b} give one number two cells"
    }
  }
}

// For each place in an answer, returns the cell that a clue puts there, if any.
pub fn given_cells(clues: [Clue], floor: Floor) -> List<Int?> fails BadClue {
  claim if fails BadClue(bad) { bad.is_true_of(clues, floor.cells) }
  claim if succeeds { gives_only(result, clues, floor.cells) }

  var given: List<Int?> = List.filled(floor.size(), none)
  var numbers: List<Int?> = List.filled(floor.size(), none)

  // They're sorted so that their order can't change which one is named.
  sorted = clues.sorted_by(each => (each.number, reading_order(each.cell)))
  for clue in sorted {
    invariant gives_only(given, clues, floor.cells) and numbers.size == floor.cells.size
    invariant every cell, known in numbers {
      if known is some(number) { clues.has(Clue { cell: floor.cells[cell], number }) }
    }

    cell = floor.number_of(clue.cell) catch _ { fail :outside_region(clue) }
    if not (1 <= clue.number <= floor.size()) { fail :out_of_range(clue) }
    if numbers[cell] is some(number) and number != clue.number {
      fail :two_numbers(Clue { ..clue, number }, clue)
    }

    if given[clue.number - 1] is some(other) and other != cell {
      fail :two_cells(Clue { ..clue, cell: floor.cells[other] }, clue)
    }

    numbers[cell] = clue.number
    given[clue.number - 1] = cell
  }

  given
}

// Puts links, and the two cells of each, in reading order.
pub fn in_reading_order(links: [(Cell, Cell)]) -> List<(Cell, Cell)> {
  claim every link in result { links.has(link) or links.has((link.1, link.0)) }

  links
    .map(((a, b)) => if reading_order(b) < reading_order(a) { (b, a) } else { (a, b) })
    .sorted_by(((a, b)) => (reading_order(a), reading_order(b)))
}

pub spec fn Clue.is_on(self, route: [Cell]) -> Bool {
  1 <= @number <= route.size and route[@number - 1] == @cell
}

// Whether there's a clue for each cell of `given`, which are by their numbers in `cells`.
pub spec fn gives_only(given: [Int?], clues: [Clue], cells: [Cell]) -> Bool {
  given.size == cells.size and every place, each in given {
    each is not some(_) or any clue in clues {
      clue.number == place + 1 and each is some(cell) and cells.get(cell) == clue.cell
    }
  }
}

// Whether it names some of these clues, and they have the fault that it says. `cells` has each cell
// of the region once.
pub spec fn BadClue.is_true_of(self, clues: [Clue], cells: [Cell]) -> Bool {
  match self {
    :outside_region(clue) => clues.has(clue) and not cells.has(clue.cell)
    :out_of_range(clue) => clues.has(clue) and not (1 <= clue.number <= cells.size)
    :two_numbers(a, b) =>
      clues.has(a) and clues.has(b) and a.cell == b.cell and a.number != b.number
    :two_cells(a, b) => clues.has(a) and clues.has(b) and a.number == b.number and a.cell != b.cell
  }
}
