// A region whose cells are numbered from 0, so that the search can keep its facts in lists.
import graph { UnionFind }
import ./adjacency { Adjacency }
import ./cell { Cell }
import ./refusal { Refusal }

pub type Floor {
  pub readonly cells: List<Cell>,
  numbers: Map<Cell, Int>,
  steps: Adjacency,  // The steps that a route may take.
  links: Adjacency,  // The steps that it has to take, one way or the other.
}
  claim @cells.all_distinct(cell => cell)
  claim every number, cell in @cells { @numbers.get(cell) == number }
  claim every cell, number in @numbers { @cells.get(number) == cell }

// The cells are numbered in reading order, so neither their order here nor any repeats matter.
pub fn Floor.new(region: [Cell]) -> Floor {
  claim every cell: Cell { result.cells.has(cell) == region.has(cell) }

  cells = Set.of(region).keys().sorted_by(cell => (cell.y, cell.x))
  var numbers = Map<Cell, Int>()
  for number, cell in cells { numbers[cell] = number }

  var steps = Adjacency(), links = Adjacency(), beside = List<Int>()
  for cell in cells {
    beside.clear()
    for (right, down) in [(0, -1), (-1, 0), (1, 0), (0, 1)] {
      x = cell.x.checked_add(right) else continue
      y = cell.y.checked_add(down) else continue
      if numbers.get(Cell { x, y }) is some(neighbor) { beside.push(neighbor) }
    }

    steps.push(beside)
    links.push([])
  }

  Floor { cells, numbers, steps, links }
}

pub fn Floor.size(self) -> Size { @cells.size }

pub fn Floor.number_of(self, cell: Cell) -> Int fails Refusal {
  claim succeeds == @cells.has(cell)
  claim if succeeds { @cells.get(result) == cell }

  @numbers.get(cell) else fail :outside(cell)
}

// The cells that a route could step to from this one.
pub fn Floor.neighbors(self, cell: Int) -> [u32] { @steps.of(cell) }

// The cells that have to come just before or just after this one.
pub fn Floor.linked_to(self, cell: Int) -> [u32] { @links.of(cell) }

pub fn Floor.are_linked(self, a: Int, b: Int) -> Bool { @linked_to(a).any(cell => cell == b) }

pub fn Floor.check_connected(self) fails Refusal {
  if @cells.is_empty() { fail :no_cells }
  if @unreachable_from_first() is some(apart) { fail :disconnected(@cells[0], apart) }
}

fn Floor.unreachable_from_first(self) -> Cell? {
  @cells[try @steps.reached_from_first().find(false)]
}

// Records the required links of a connected floor. A route has two steps at each cell, and one at
// each end, so where links take them all, the cell's other steps are dropped.
pub fn Floor.require_links(edit self, links: [(Cell, Cell)], start: Int?, end: Int?) fails Refusal {
  var partners = List.filled(@size(), List<Int>()), chains = UnionFind()
  var steps_left = List.filled_by(@size(), cell => if start == cell or end == cell { 1 } else { 2 })
  for (one, other) in links {
    (a, b) = (@number_of(one), @number_of(other))
    if not one.is_beside(other) { fail :not_neighbors(one, other) }
    if partners[a].has(b) { continue }

    for (cell, partner) in [(a, b), (b, a)] {
      if steps_left[cell] == 0 { fail :too_many_links(@cells[cell]) }
      steps_left[cell] -= 1
      partners[cell].push(partner)
    }

    if not chains.union(a, b) { fail :link_loop(one, other) }
  }

  var required = Adjacency(), allowed = Adjacency(), kept = List<Int>()
  for cell in 0..@size() {
    kept.clear()
    for other in @neighbors(cell) {
      if partners[cell].has(other) or (steps_left[cell] > 0 and steps_left[other] > 0) {
        kept.push(other)
      }
    }

    required.push(partners[cell])
    allowed.push(kept)
  }

  (@links, @steps) = (required, allowed)

  if @unreachable_from_first() is some(apart) { fail :cut_off_by_links(@cells[0], apart) }
}
