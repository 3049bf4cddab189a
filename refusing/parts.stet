// Divides the floor into parts at its doorways. A doorway is a cell that's the only way between two
// sides of the floor, so a route that has passed one can't come back, and covers a part at a time.
// Each step along a narrow corridor is a part of two cells. In graph theory these are cut vertices
// and biconnected components.
import random { Rng }
import ../grid/cell { Cell, reading_order }
import ../grid/floor { Floor }
import ../proving/tour { Tour, stays_near, stretch_is_path }
import ./checkerboard
import ./doorways
import ./refusal { Refusal }

// The route comes in at `entry` and leaves at `exit`, which are among the part's cells. Where one
// is none, the route may start or end anywhere in the part.
pub data Part { cells: List<Int>, entry: Int?, exit: Int? }

// Returns the parts of a connected floor in the order that a route has to take them.
pub fn parts_in_order(floor: Floor, start: Int?, end: Int?, edit rng: Rng) -> List<Part>
    fails Refusal {
  require floor.size() >= 1
  claim every tour: Tour {
    if floor.allows(tour) and tour.has_ends(start, end) { succeeds }
  }

  claim if succeeds {
    every at, part in result {
      if at == 0 { part.entry == start } else { part.entry is not none }
    }
  }

  dead_ends = find_dead_ends(floor, 0, [])
  open = dead_ends.filter(cells => not cells.any(cell => start == cell or end == cell))
  if open.size > Int(start is none) + Int(end is none) {
    if not doorways.needs_three_ends(floor, open, start, end) { panic("the dead ends aren't real") }
    fail :dead_ends(one_cell_of_each(open, floor))
  }

  // Now there are two dead ends or none, so the parts form a row.
  root = start else if open.is_empty() { 0 } else { open[rng.below(open.size)][0] }
  areas = split_at_doorways(floor, root, []).reversed()
  parts = List.filled_by(areas.size, at => Part {
    cells: areas[at],
    entry: if at == 0 { start } else { areas[at][0] },
    exit: if at == areas.size - 1 { end } else { areas[at + 1][0] },
  })

  for at, part in parts {
    part.check(floor) catch refusal {
      earlier = parts[..at].flat_map(each => each.cells.filter(cell => each.exit != cell))
      if not doorways.is_one_stretch(
        floor, part.cells, part.entry, part.exit, earlier, start, end,
      ) {
        panic("the part isn't real")
      }

      fail refusal
    }
  }

  parts
}

// The cells that the route has to finish this part with, in order: the exit, and before it any
// chain of links that leads there.
pub fn Part.way_out(self, floor: Floor) -> List<Int> {
  claim result.last() == @exit
  claim every at in 1..result.size { floor.must_step(result[at], result[at - 1]) }

  exit = @exit else return []
  var chain: List<Int> = [exit]
  var next = floor.linked_to(exit).first_where(cell => @cells.has(cell)).map(cell => Int(cell))
  while next is some(cell) {
    invariant if next is some(linked) { floor.must_step(chain[chain.size - 1], linked) }
    invariant every at in 1..chain.size { floor.must_step(chain[at - 1], chain[at]) }
    decreases @cells.size + 1 - chain.size

    if chain.size > @cells.size { panic("a chain of links ends within its part") }
    previous = chain[chain.size - 1]
    chain.push(cell)
    if @entry == cell { break }
    next = floor.linked_to(cell).first_where(other => other != previous).map(other => Int(other))
  }

  chain.reversed()
}

fn Part.check(self, floor: Floor) fails Refusal {
  claim every tour: Tour {
    if floor.allows(tour) and tour.crosses(@cells, @entry, @exit) { succeeds }
  }

  @check_colors(floor)
  @check_way_out(floor)
}

// Fails if links lead from the entry to the exit and leave out some of the part.
fn Part.check_way_out(self, floor: Floor) fails Refusal {
  claim every tour: Tour {
    if floor.allows(tour) and tour.crosses(@cells, @entry, @exit) { succeeds }
  }

  chain = @way_out(floor)
  if chain.first() is some(first) and @entry == first and chain.size < @cells.size {
    prove every tour: Tour {
      not (floor.allows(tour) and tour.crosses(@cells, @entry, @exit))
    } by {
      takes_no_shortcut(tour, self, chain)
    }

    on_chain = Set.of(chain)
    skipped = @cells.first_where(cell => not on_chain.has(cell)) else panic("the part is larger")
    fail :cut_off_by_links(floor.cells[first], floor.cells[skipped])
  }
}

fn Part.check_colors(self, floor: Floor) {
  claim every tour: Tour {
    if floor.allows(tour) and tour.crosses(@cells, @entry, @exit) { succeeds }
  }

  cells = @cells.map(cell => floor.cells[cell])
  entry = @entry.map(cell => floor.cells[cell])
  exit = @exit.map(cell => floor.cells[cell])
  prove every tour: Tour {
    if floor.allows(tour) and tour.crosses(@cells, @entry, @exit) {
      checkerboard.counts_fit(cells, entry, exit)
    }
  } by {
    colors_fit(tour, floor, self, cells)
  }

  checkerboard.check(cells, entry, exit)
}

// A dead end is a part with just one doorway, so a route has to start or end there. This returns
// the cells of each, apart from its doorway, for a floor without the cells in `taken_out`. What's
// left has to be in one piece, and `root` is any cell of it.
pub fn find_dead_ends(floor: Floor, root: Int, taken_out: [Int]) -> List<List<Int>> {
  areas = split_at_doorways(floor, root, taken_out)
  var part_counts = List.filled(floor.size(), 0)
  for cells in areas {
    for cell in cells { part_counts[cell] += 1 }
  }

  areas
    .filter(cells => cells.count(cell => part_counts[cell] > 1) == 1)
    .map(cells => cells.filter(cell => part_counts[cell] == 1).sorted())
}

// The cells that a refusal names for these dead ends, in reading order.
pub fn one_cell_of_each(dead_ends: [List<Int>], floor: Floor) -> List<Cell> {
  dead_ends.map(cells => floor.cells[cells[0]]).sorted_by(reading_order)
}

// A cell on the depth-first search's stack.
data Visit {
  cell: Int,
  tried: Int = 0,   // How many of its neighbors have been looked at.
  lowest: Int,      // The least depth that it or any cell found from it has a neighbor at.
  pending_at: Int,  // Its index among the cells that aren't in a part yet.
}

// Returns the cells of each part, by Hopcroft and Tarjan's search. A part comes after those that
// lie beyond it as seen from `root`, and its first cell is the one that's nearest to `root`.
fn split_at_doorways(floor: Floor, root: Int, taken_out: [Int]) -> List<List<Int>> {
  if floor.size() == 1 { return [[root]] }

  var areas = List<List<Int>>(), pending: List<Int> = [root]
  var stack: List<Visit> = [Visit { cell: root, lowest: 0, pending_at: 0 }]
  var depths: List<Int?> = List.filled(floor.size(), none)
  depths[root] = 0

  // A cell that's deeper than any other is neither entered nor a way back.
  for cell in taken_out { depths[cell] = floor.size() }

  while stack.pop() is some(popped) {
    // It goes through the neighbors that have been found already, and stops at the first new one.
    var visit = popped, found: Int? = none
    for neighbor in floor.neighbors(visit.cell)[visit.tried..] {
      visit.tried += 1
      depth = depths[neighbor] else {
        found = neighbor
        break
      }

      visit.lowest = min(visit.lowest, depth)
    }

    if found is some(next) {
      stack.push(visit)
      depths[next] = stack.size
      stack.push(Visit { cell: next, lowest: stack.size, pending_at: pending.size })
      pending.push(next)
    } else if not stack.is_empty() {
      parent_depth = stack.size - 1
      edit parent = stack[parent_depth]
      parent.lowest = min(parent.lowest, visit.lowest)
      if visit.lowest >= parent_depth {
        areas.push([parent.cell] + pending.split_off(visit.pending_at))
      }
    }
  }

  areas
}

// The stretch that covers a part is a path, so the part's colors pass the test for one.
proof fn colors_fit(tour: Tour, floor: Floor, part: Part, cells: [Cell]) {
  require tour.walks(floor.cells), tour.crosses(part.cells, part.entry, part.exit)
  require cells.size == part.cells.size
  require every at, cell in part.cells { floor.cells.get(cell) == cells[at] }

  spec route = tour.cells_of(floor.cells)
  claim every from in 0..tour.size() {
    every to in from..tour.size() {
      if tour.is_stretch(part.cells, from, to) {
        checkerboard.counts_fit(cells, route[from], route[to])
      }
    }
  } by {
    stretch_is_path(tour, floor.cells, part.cells, cells, from, to)
    checkerboard.refuses_no_route(route[from..to + 1], cells, route[from], route[to])
  }
}

// A part's entry and exit are too far apart in a tour for a shorter chain of its steps to join
// them.
proof fn takes_no_shortcut(tour: Tour, part: Part, chain: [Int]) {
  require tour.crosses(part.cells, part.entry, part.exit)
  require chain.size >= 1, chain.first() == part.entry, chain.last() == part.exit
  require every at in 1..chain.size { tour.joins(chain[at], chain[at - 1]) }
  claim chain.size >= part.cells.size

  stays_near(tour, chain)
  prove every from in 0..tour.size() {
    every to in from..tour.size() {
      if tour.is_stretch(part.cells, from, to) { part.cells.size <= to - from + 1 }
    }
  } by {
    pigeonhole_in_range(part.cells, cell => tour.places.get(cell) else 0, from, to + 1)
  }
}
