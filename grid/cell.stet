// The cells of a square grid.

// x grows to the right, and y grows downward. Either may be negative.
pub data Cell { x: Int, y: Int }

Cell is Shown {
  fn text(self) -> Text { "({@x}, {@y})" }
}

pub fn Cell.new(x: Int, y: Int) -> Cell { Cell { x, y } }

// Whether two cells share a side.
pub fn Cell.is_beside(self, other: Cell) -> Bool {
  claim result == are_neighbors(self, other)
  claim never panics

  (@y == other.y and differ_by_one(@x, other.x)) or (@x == other.x and differ_by_one(@y, other.y))
}

// Sorting by this key puts cells in reading order, which is row by row and from left to right.
pub fn reading_order(cell: Cell) -> (Int, Int) { (cell.y, cell.x) }

// The comparisons come first so that no coordinates can overflow.
fn differ_by_one(a: Int, b: Int) -> Bool { (a < b and a + 1 == b) or (b < a and b + 1 == a) }

pub spec fn are_neighbors(a: Cell, b: Cell) -> Bool { distance(a.x, b.x) + distance(a.y, b.y) == 1 }

spec fn distance(a: Int, b: Int) -> Int { max(a - b, b - a) }
