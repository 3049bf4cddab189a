// A region whose cells are numbered from 0, so that the search can keep its facts in lists.
import graph { Graph }
import ./cell { Cell }
import ./refusal { Refusal }

pub type Floor { pub readonly cells: List<Cell>, numbers: Map<Cell, Int>, steps: Graph }
  claim @cells.all_distinct(cell => cell)

// The cells are numbered in reading order, so neither their order here nor any repeats matter.
pub fn Floor.new(region: [Cell]) -> Floor {
  claim every cell: Cell { result.cells.has(cell) == region.has(cell) }

  cells = Set.of(region).keys().sorted_by(cell => (cell.y, cell.x))
  var numbers = Map<Cell, Int>()
  for number, cell in cells { numbers[cell] = number }

  steps = Graph.of(cells, (edit edges, cell) => {
    for (right, down) in [(0, -1), (-1, 0), (1, 0), (0, 1)] {
      x = cell.x.checked_add(right) else continue
      y = cell.y.checked_add(down) else continue
      if numbers.get(Cell { x, y }) is some(neighbor) { edges.add(neighbor) }
    }
  })

  Floor { cells, numbers, steps }
}

pub fn Floor.size(self) -> Size { @cells.size }

pub fn Floor.number_of(self, cell: Cell) -> Int fails Refusal {
  @numbers.get(cell) else fail :outside(cell)
}

// The cells that a route could step to from this one.
pub fn Floor.neighbors(self, cell: Int) -> [u32] { @steps.successors(cell) }

pub fn Floor.check_connected(self) fails Refusal {
  if @cells.is_empty() { fail :no_cells }

  // allow(slow-guard): the list of starts has one item.
  if @steps.reached([0]).find(false) is some(apart) { fail :disconnected(@cells[0], @cells[apart]) }
}
