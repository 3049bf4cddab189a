// A path through a grid, with its count of turns.
import ./cell { Cell, are_neighbors }

pub type Path { pub readonly cells: List<Cell>, pub readonly turns: Size }
  claim is_path(@cells)
  claim @turns == turns_in(@cells, @cells.size)

Path is Equal

pub type BadLengths =
  | too_short(Int)  // The length at this index is less than 1.
  // The lengths don't add up to this, which is the number of cells in the path.
  | wrong_total(Size)

BadLengths is Shown {
  fn text(self) -> Text {
    match self {
      :too_short(index) => "the length at index {index} is less than 1"
      :wrong_total(size) => "the lengths have to add up to {size}"
    }
  }
}

internal fn Path.new(take cells: List<Cell>) -> Path {
  proved require is_path(cells)
  claim result.cells == old cells

  var turns = 0
  for at in 0..cells.size {
    if at >= 2 and is_corner(cells[at - 2], cells[at]) { turns += 1 }
  }

  Path { cells, turns }
}

pub fn Path.start(self) -> Cell { @cells[0] }

pub fn Path.end(self) -> Cell { @cells[@cells.size - 1] }

// Cuts the path into pieces with these numbers of cells, in order from its start. The two ends of
// each piece are a pair for a pair-joining puzzle.
pub fn Path.cut(self, lengths: [Int]) -> List<Path> fails BadLengths {
  claim succeeds == (lengths.all(length => length >= 1) and lengths.sum() == @cells.size)
  claim if succeeds { result.map(piece => piece.cells.size) == lengths }
  claim if succeeds { result.flat_map(piece => piece.cells) == @cells }

  if lengths.find_where(length => length < 1) is some(index) { fail :too_short(index) }

  var pieces = List<Path>(), from = 0
  for at, length in lengths {
    invariant from == lengths[..at].sum() and 0 <= from <= @cells.size
    invariant pieces.map(piece => piece.cells.size) == lengths[..at]
    invariant pieces.flat_map(piece => piece.cells) == @cells[..from]

    if length > @cells.size - from { fail :wrong_total(@cells.size) }
    pieces.push(Path(copy @cells[from..from + length]))
    from += length
  }

  if from < @cells.size { fail :wrong_total(@cells.size) }
  pieces
}

// Whether a path turns at a cell, given the cells that come before it and after it.
pub fn is_corner(before: Cell, after: Cell) -> Bool { before.x != after.x and before.y != after.y }

// A path has at least one cell, repeats none, and steps only between neighbors.
pub spec fn is_path(cells: [Cell]) -> Bool {
  cells.size >= 1
    and (every i in 0..cells.size {
      every j in 0..i { cells[i] != cells[j] }
    })
    and every i in 1..cells.size { are_neighbors(cells[i - 1], cells[i]) }
}

// The number of steps among the first `count` cells that go another way than the step before.
pub spec fn turns_in(cells: [Cell], count: Int) -> Int {
  if count < 3 or count > cells.size { return 0 }
  (a, b, c) = (cells[count - 3], cells[count - 2], cells[count - 1])
  is_straight = b.x - a.x == c.x - b.x and b.y - a.y == c.y - b.y
  turns_in(cells, count - 1) + if is_straight { 0 } else { 1 }
}
