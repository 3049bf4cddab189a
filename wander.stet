// Grows random paths that visit each cell of a region once.

pub module

import ./cell
import ./path

pub type Cell = cell.Cell
pub type Path = path.Path
pub type BadLengths = path.BadLengths

// Returns the cells of a rectangle whose top left corner is (0, 0), row by row.
pub fn rectangle(width: Size, height: Size) -> List<Cell> {
  var cells = List<Cell>()
  for y in 0..height {
    for x in 0..width { cells.push(Cell { x, y }) }
  }

  cells
}

// Returns a cell for each `mark` in a picture, whose first character is at (0, 0).
pub fn cells_in(picture: Str, mark: Char = '#') -> List<Cell> {
  var cells = List<Cell>()
  for y, line in picture.lines() {
    for x, character in line.char_list() {
      if character == mark { cells.push(Cell { x, y }) }
    }
  }

  cells
}
