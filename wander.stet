// Grows random paths that visit each cell of a region once, and sets and checks puzzles on them.
//
// `grow`, `set_puzzle` and `check_puzzle` are in the files with those names, each with its options,
// its results and its default effort.

pub module

part growing/grow, puzzles/check_puzzle, puzzles/clue_chooser, puzzles/set_puzzle, refusing/request

import random
import ./grid/cell
import ./grid/floor { Floor }
import ./grid/path
import ./grid/trail { Trail }
import ./growing/move { End }
import ./growing/reshape
import ./growing/search
import ./proving/tour { Tour, lists_each_once, path_is_tour }
import ./puzzles/board { Board }
import ./puzzles/puzzle as puzzles { given_cells, gives_only, in_reading_order }
import ./puzzles/solver { Solver }
import ./refusing/checkerboard
import ./refusing/ends
import ./refusing/parts { Part, parts_in_order }
import ./refusing/refusal

pub type Cell = cell.Cell
pub type Path = path.Path
pub type BadLengths = path.BadLengths
pub type Refusal = refusal.Refusal
pub type ColorCounts = refusal.ColorCounts
pub type Clue = puzzles.Clue
pub type Puzzle = puzzles.Puzzle
pub type BadClue = puzzles.BadClue

// Returns the cells of a rectangle whose top left corner is (0, 0), row by row.
pub fn rectangle(width: Size, height: Size) -> List<Cell> {
  List.filled_by(width * height, at => Cell { x: at % width, y: at / width })
}

// Returns a cell for each `mark` in a picture, whose first character is at (0, 0).
pub fn cells_in(picture: Str, mark: Char = '#') -> List<Cell> {
  var cells = List<Cell>()
  for y, line in picture.lines() {
    for x, character in line.char_list() {
      if character == mark { cells.push(Cell { x, y }) }
    }
  }

  cells
}

// Each default effort has this form.
fn scaled_effort(cell_count: Size, base: u32, per_cell: u32) -> Size {
  claim never panics

  Size(min(i128(base) + i128(per_cell) * i128(cell_count), Size.largest()))
}
