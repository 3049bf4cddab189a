// A region whose cells are numbered from 0, so that the search can keep its facts in lists.
import ../proving/tour { Tour, flag_stays }
import ../refusing/refusal { Refusal }
import ./adjacency { Adjacency }
import ./cell { Cell, are_neighbors, reading_order }
import ./chains { Chains }

const directions = [(0, -1), (-1, 0), (1, 0), (0, 1)]

pub type Floor {
  pub readonly cells: List<Cell>,
  numbers: Map<Cell, Int>,
  steps: Adjacency,  // The steps that a route may take.
  links: Adjacency,  // The steps that it has to take, one way or the other.
}
  claim @cells.all_distinct(cell => cell)
  claim every number, cell in @cells { @numbers.get(cell) == number }
  claim every cell, number in @numbers { @cells.get(number) == cell }
  claim @steps.size() == @cells.size and @links.size() == @cells.size

// The cells are numbered in reading order, so neither their order here nor any repeats matter.
pub fn Floor.new(region: [Cell]) -> Floor {
  claim every cell: Cell { result.cells.has(cell) == region.has(cell) }
  claim every tour: Tour {
    if tour.walks(result.cells) { result.allows(tour) }
  }

  cells = Set.of(region).keys().sorted_by(reading_order)
  var numbers = Map<Cell, Int>()
  for number, cell in cells { numbers[cell] = number }
  prove every number, cell in cells { numbers.get(cell) == number }

  var steps = Adjacency(), links = Adjacency(), beside = List<Int>()
  for number, cell in cells {
    invariant steps.size() == number and links.size() == number
    invariant every a: Int {
      every b: Int { not links.joins(a, b) }
    }

    invariant every a in 0..number {
      every b in 0..cells.size {
        if are_neighbors(cells[a], cells[b]) { steps.joins(a, b) }
      }
    }

    list_neighbors(cell, numbers, edit beside)

    steps.push(beside)
    links.push([])
  }

  Floor { cells, numbers, steps, links }
}

// Fills `found` with the numbers of the cells that are beside this one.
fn list_neighbors(cell: Cell, numbers: Map<Cell, Int>, edit found: List<Int>) {
  claim every other: Cell {
    if are_neighbors(cell, other) and numbers.get(other) is some(number) { found.has(number) }
  }

  found.clear()
  for at, (right, down) in directions {
    invariant every other: Cell {
      if (any i in 0..at {
        other.x == cell.x + directions[i].0 and other.y == cell.y + directions[i].1
      }) and numbers.get(other) is some(number) {
        found.has(number)
      }
    }

    x = cell.x.checked_add(right) else continue
    y = cell.y.checked_add(down) else continue
    if numbers.get(Cell { x, y }) is some(neighbor) { found.push(neighbor) }
  }
}

pub fn Floor.size(self) -> Size { @cells.size }

pub fn Floor.all_numbers(self) -> List<Int> {
  claim result.size == @cells.size
  claim every number: Int { result.has(number) == (0 <= number < @cells.size) }

  List.filled_by(@size(), number => number)
}

pub fn Floor.number_of(self, cell: Cell) -> Int fails Refusal {
  claim succeeds == @cells.has(cell)
  claim if succeeds { @cells.get(result) == cell }

  @numbers.get(cell) else fail :outside(cell)
}

// The cells that a route could step to from this one.
pub fn Floor.neighbors(self, cell: Int) -> [u32] { @steps.of(cell) }

// The cells that have to come just before or just after this one.
pub fn Floor.linked_to(self, cell: Int) -> [u32] { @links.of(cell) }

pub fn Floor.are_linked(self, a: Int, b: Int) -> Bool { @linked_to(a).any(cell => cell == b) }

// Whether a connected floor is a whole square with no links.
pub fn Floor.is_plain_square(self) -> Bool {
  (corner, side) = (@cells[0], @size().isqrt())
  @cells.all(cell => 0 <= cell.x - corner.x < side and cell.y - corner.y < side)
    and @all_numbers().all(cell => @linked_to(cell).is_empty())
}

// Flags the cells that are avoided, and those that steps around them lead to from `source`.
pub fn Floor.reached_from(self, source: Int, is_avoided: [Bool]) -> List<Bool> {
  @steps.reached_from(source, is_avoided)
}

// Whether a tour takes only the steps that a route may, and all of those that it has to.
pub spec fn Floor.allows(self, tour: Tour) -> Bool {
  tour.walks(@cells) and every a: Int {
    every b: Int {
      (not tour.joins(a, b) or @may_step(a, b)) and (not @must_step(a, b) or tour.joins(a, b))
    }
  }
}

// Whether it has all the cells of a region, and no others.
pub spec fn Floor.is_made_of(self, region: [Cell]) -> Bool {
  every cell: Cell { @cells.has(cell) == region.has(cell) }
}

pub spec fn Floor.may_step(self, a: Int, b: Int) -> Bool { @steps.joins(a, b) }

pub spec fn Floor.must_step(self, a: Int, b: Int) -> Bool { @links.joins(a, b) }

// Whether both cells of a link are on the floor, and the tour steps between them.
pub spec fn Floor.is_used(self, link: (Cell, Cell), tour: Tour) -> Bool {
  @numbers.get(link.0) is some(a) and @numbers.get(link.1) is some(b) and tour.joins(a, b)
}

pub fn Floor.check_connected(self) fails Refusal {
  claim every tour: Tour {
    if @allows(tour) { succeeds }
  }

  if @cells.is_empty() { fail :no_cells }
  if @unreachable_from_first() is some(apart) { fail :disconnected(@cells[0], apart) }
}

fn Floor.unreachable_from_first(self) -> Cell? {
  claim every tour: Tour {
    if @allows(tour) { result is none }
  }

  reached = @reached_from(0, List.filled(@size(), false))
  prove every tour: Tour {
    if @allows(tour) {
      every cell in 0..reached.size { reached[cell] }
    }
  } by {
    flag_stays(tour, reached, 0, tour.size())
  }

  @cells[try reached.find(false)]
}

// Records the required links of a connected floor, and drops the steps that they rule out.
pub fn Floor.require_links(edit self, links: [(Cell, Cell)], start: Int?, end: Int?) fails Refusal {
  spec before = old self

  claim @cells == before.cells
  claim every tour: Tour {
    if before.allows(tour)
        and tour.has_ends(start, end)
        and links.all(link => before.is_used(link, tour)) {
      succeeds and @allows(tour)
    }
  }

  var chains = Chains(@size(), start, end)
  for (one, other) in links {
    invariant every tour: Tour {
      if @allows(tour) and tour.has_ends(start, end) and links.all(link => @is_used(link, tour)) {
        chains.fit(tour)
      }
    }

    (a, b) = (@number_of(one), @number_of(other))
    if not one.is_beside(other) { fail :not_neighbors(one, other) }
    chains.link(@cells, a, b)
  }

  @adopt_links(chains)
  if @unreachable_from_first() is some(apart) { fail :cut_off_by_links(@cells[0], apart) }
}

fn Floor.adopt_links(edit self, chains: Chains) {
  claim @cells == old @cells
  claim every tour: Tour {
    if (old self).allows(tour) and chains.fit(tour) { @allows(tour) }
  }

  var steps = Adjacency(), links = Adjacency(), kept = List<Int>()
  for cell in 0..@size() {
    invariant steps.size() == cell and links.size() == cell
    invariant every a: Int {
      every b: Int {
        if links.joins(a, b) { 0 <= a < chains.partners.size and chains.partners[a].has(b) }
      }
    }

    invariant every a in 0..cell {
      every b: Int {
        if @may_step(a, b) and chains.permit(a, b) { steps.joins(a, b) }
      }
    }

    kept.clear()
    for at, other in @neighbors(cell) {
      invariant every b in @neighbors(cell)[..at] {
        if chains.permit(cell, b) { kept.has(b) }
      }

      if chains.permit(cell, other) { kept.push(other) }
    }

    steps.push(kept)
    links.push(chains.partners[cell])
  }

  (@steps, @links) = (steps, links)
}
