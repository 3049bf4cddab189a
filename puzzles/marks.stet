// A set of cells, by their numbers, that can be emptied in one step.

// A cell is in the set if it has the current stamp.
pub type Marks { stamps: List<Int>, current: Int = 1 }
  claim every stamp in @stamps { stamp <= @current }

pub fn Marks.new(cell_count: Size) -> Marks { Marks { stamps: List.filled(cell_count, 0) } }

pub fn Marks.has(self, cell: Int) -> Bool { @stamps[cell] == @current }

pub spec fn Marks.holds(self, cell: Int) -> Bool { @stamps.get(cell) == @current }

pub fn Marks.add(edit self, cell: Int) { @stamps[cell] = @current }

pub fn Marks.clear(edit self) { @current += 1 }

pub fn Marks.set_to(edit self, cells: [Int]) {
  claim every cell in cells { @holds(cell) }

  @clear()
  for cell in cells { @add(cell) }
}
