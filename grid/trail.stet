// The path that's being grown and reshaped. Other modules choose the moves, but only these methods
// make them, so no mistake there can repeat a cell or step between cells that aren't neighbors.
import ../proving/work { Work }
import ./cell { Cell, are_neighbors }
import ./floor { Floor }
import ./path { Path }

const unvisited = -1

// `order` has the numbers of the visited cells from the head to the tip, and `places` has each
// cell's index in `order`.
pub type Trail {
  pub readonly floor: read Floor,
  pub readonly order: List<Int>,
  places: List<Int>,
  pub readonly work: ProofOnly<Work> = proof_only(Work {}),
}
  claim @order.size <= @places.size and @places.size == @floor.cells.size
  claim every at, cell in @order { 0 <= cell < @places.size and @places[cell] == at }
  claim every at in 1..@order.size {
    are_neighbors(@floor.cells[@order[at - 1]], @floor.cells[@order[at]])
  }

pub fn Trail.new(floor: Floor) -> Trail {
  Trail { floor, order: [], places: List.filled(floor.size(), unvisited) }
}

pub fn Trail.size(self) -> Size { @order.size }

pub fn Trail.tip(self) -> Int { @order[@order.size - 1] }

pub fn Trail.cell_at(self, place: Int) -> Cell { @floor.cells[@order[place]] }

pub fn Trail.has(self, cell: Int) -> Bool { @places[cell] != unvisited }

pub fn Trail.place_of(self, cell: Int) -> Int {
  require @has(cell)

  @places[cell]
}

// Whether the cells at two places are neighbors. A place beyond either end can be joined to any.
pub fn Trail.can_join(self, a: Int, b: Int) -> Bool {
  if not (0 <= a < @order.size and 0 <= b < @order.size) { return true }
  @cell_at(a).is_beside(@cell_at(b))
}

pub fn Trail.step_to(edit self, cell: Int) {
  require not @has(cell)
  require @order.is_empty() or @floor.cells[@tip()].is_beside(@floor.cells[cell])

  @places[cell] = @order.size
  @order.push(cell)
  @work = proof_only(@work.with_step())
  proof pigeonhole_in_range(@order, each => each, 0, @places.size)
}

pub fn Trail.step_back(edit self) {
  cell = @order.pop() else panic("the trail is empty")
  @places[cell] = unvisited
}

// Returns the cells from this place to the tip. All that it changes is the record of work.
pub fn Trail.copy_from(edit self, place: Size) -> List<Int> {
  cells = copy @order[place..]
  @work = proof_only(@work.with_copy(cells.size))
  cells
}

// Reverses the stretch `from..to`. If that runs to the tip, this joins the tip to the cell before
// the stretch, and the stretch's first cell becomes the new tip.
pub fn Trail.reverse(edit self, from: Int, to: Int) {
  require 0 <= from < to <= @order.size
  require @can_join(from - 1, to - 1), @can_join(from, to)

  @order[from..to].reverse()
  renumber(@order, edit @places, from, to)
  @work = proof_only(@work.with_move(to - from))
}

// Swaps the stretches `a..b` and `c..d`. In the grid, this closes `a..c` into a loop and splices it
// back in somewhere else.
pub fn Trail.exchange(edit self, a: Int, b: Int, c: Int, d: Int) {
  require 0 <= a < b < c < d <= @order.size
  require @can_join(a - 1, c), @can_join(d - 1, b), @can_join(c - 1, a), @can_join(b - 1, d)

  swap_stretches(edit @order, a, b, c, d)
  renumber(@order, edit @places, a, d)
  @work = proof_only(@work.with_move(d - a))
}

// The place that the cell now at `at` had before an exchange.
pub fn place_before_exchange(at: Int, a: Int, b: Int, c: Int, d: Int) -> Int {
  if at < a or at >= d { return at }
  if at - a < d - c { return c + (at - a) }
  if at - a < d - b { return b + (at - a) - (d - c) }
  at - (d - b)
}

fn swap_stretches(edit order: [Int], a: Int, b: Int, c: Int, d: Int) {
  require 0 <= a < b < c < d <= order.size
  claim every at, cell in order { cell == (old order)[place_before_exchange(at, a, b, c, d)] }

  order[a..b].reverse()
  order[b..c].reverse()
  order[c..d].reverse()
  order[a..d].reverse()
}

fn renumber(order: [Int], edit places: [Int], from: Int, to: Int) {
  proved require 0 <= from <= to <= order.size and order.all_distinct(cell => cell)
  proved require every at, cell in order {
    0 <= cell < places.size and (from <= at < to or places[cell] == at)
  }

  claim every at, cell in order { places[cell] == at }

  for next in from..to { places[order[next]] = next }
}

pub fn Trail.path(self) -> Path {
  require @order.size >= 1
  claim result.cells.size == @order.size and result.cells[0] == @cell_at(0)
  claim every cell in result.cells { @floor.cells.has(cell) }
  claim if @order.size >= @floor.cells.size {
    every cell in @floor.cells { result.cells.has(cell) }
  }

  claim if @order.size < @floor.cells.size {
    any cell in @floor.cells { not result.cells.has(cell) }
  }

  cells = @order.map(cell => @floor.cells[cell])
  proof pigeonhole(cells, cell => cell, @floor.cells)
  proof if @floor.cells.all(cell => cells.has(cell)) {
    pigeonhole(@floor.cells, cell => cell, cells)
  }

  Path(cells)
}
