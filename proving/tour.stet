// Any order of all of a floor's cells, by their numbers. It's only for proofs, which show that a
// request has no route by showing that no tour fits it.
import ../grid/cell { Cell, are_neighbors }
import ../grid/path { is_path }

// `places` has each cell's index in `order`.
pub spec type Tour { pub readonly order: List<Int>, pub readonly places: List<Int> }
  claim @order.size >= 1 and @places.size == @order.size
  claim every at, cell in @order { 0 <= cell < @places.size and @places[cell] == at }
  claim every cell, at in @places { 0 <= at < @order.size and @order[at] == cell }

pub spec fn Tour.size(self) -> Int { @order.size }

// Whether `b` comes straight after `a`.
pub spec fn Tour.leads(self, a: Int, b: Int) -> Bool {
  0 <= a < @size() and 0 <= b < @size() and @places[a] + 1 == @places[b]
}

pub spec fn Tour.puts(self, cell: Int, place: Int) -> Bool {
  0 <= place < @size() and @order[place] == cell
}

// Whether it has each cell of `given` at that one's place.
pub spec fn Tour.meets(self, given: [Int?]) -> Bool {
  given.size == @size() and every place, cell in given { cell is none or cell == @order[place] }
}

// Whether its cell at each place is in the list for that place.
pub spec fn Tour.picks_from(self, cells_at: [List<Int>]) -> Bool {
  cells_at.size == @size() and every place, cell in @order { cells_at[place].has(cell) }
}

pub spec fn Tour.joins(self, a: Int, b: Int) -> Bool { @leads(a, b) or @leads(b, a) }

pub spec fn Tour.has_ends(self, start: Int?, end: Int?) -> Bool {
  (start is none or start == @order.first()) and (end is none or end == @order.last())
}

// Whether it starts or stops in an area, once the given ends are taken off it.
pub spec fn Tour.serves(self, area: [Int], start: Int?, end: Int?) -> Bool {
  (@order.get(Int(start is not none)) is some(first) and area.has(first))
    or (@order.get(@size() - 1 - Int(end is not none)) is some(last) and area.has(last))
}

// Whether it serves each of these areas, and no two of them share a cell.
pub spec fn Tour.serves_each(self, areas: [List<Int>], start: Int?, end: Int?) -> Bool {
  every at in 0..areas.size {
    @serves(areas[at], start, end) and every before in 0..at {
      every cell in areas[before] { not areas[at].has(cell) }
    }
  }
}

// Whether it's a path over these cells.
pub spec fn Tour.walks(self, cells: [Cell]) -> Bool {
  @size() == cells.size and every a in 0..cells.size {
    every b in 0..cells.size {
      if @joins(a, b) { are_neighbors(cells[a], cells[b]) }
    }
  }
}

// Whether it covers these cells in one stretch, from `entry` to `exit` or the other way.
pub spec fn Tour.crosses(self, cells: [Int], entry: Int?, exit: Int?) -> Bool {
  any from in 0..@size() {
    any to in from..@size() {
      @is_stretch(cells, from, to)
        and ((@has_at(from, entry) and @has_at(to, exit))
          or (@has_at(from, exit) and @has_at(to, entry)))
    }
  }
}

// Whether these are the cells at the places `from..=to`, in any order.
pub spec fn Tour.is_stretch(self, cells: [Int], from: Int, to: Int) -> Bool {
  0 <= from <= to < @size()
    and cells.all_distinct(cell => cell)
    and (every cell in cells { 0 <= cell < @size() and from <= @places[cell] <= to })
    and every at in from..=to { cells.has(@order[at]) }
}

pub spec fn Tour.has_at(self, place: Int, cell: Int?) -> Bool {
  cell is none or cell == @order.get(place)
}

pub spec fn Tour.cells_of(self, cells: [Cell]) -> [Cell] {
  @order.map(cell => cells.get(cell) else Cell { x: 0, y: 0 })
}

pub proof fn path_is_tour(route: [Cell], cells: [Cell]) {
  require is_path(route), cells.all_distinct(cell => cell)
  require every cell: Cell { route.has(cell) == cells.has(cell) }
  claim any tour: Tour { tour.walks(cells) and tour.cells_of(cells) == route }

  pigeonhole(route, cell => cell, cells)
  pigeonhole(cells, cell => cell, route)
  order = route.map(cell => cells.find(cell) else 0)
  places = cells.map(cell => route.find(cell) else 0)
  prove every at, cell in order { 0 <= cell < places.size and cells[cell] == route[at] }
  prove every cell, at in places { 0 <= at < order.size and cells[cell] == route[at] }
  tour = Tour { order, places }
  prove tour.walks(cells)
  prove tour.cells_of(cells) == route
}

pub proof fn lists_each_once(tour: Tour, cells: [Cell]) {
  require tour.walks(cells), cells.all_distinct(cell => cell)
  claim is_path(tour.cells_of(cells)) and is_permutation(tour.cells_of(cells), cells)

  route = tour.cells_of(cells)
  prove every at in 1..tour.size() { tour.joins(tour.order[at - 1], tour.order[at]) }
  prove every cell in 0..cells.size { route[tour.places[cell]] == cells[cell] }
}

// `stretch` has the numbers of `part`, which are some of the cells.
pub proof fn stretch_is_path(
  tour: Tour,
  cells: [Cell],
  stretch: [Int],
  part: [Cell],
  from: Int,
  to: Int,
) {
  require tour.walks(cells), cells.all_distinct(cell => cell), tour.is_stretch(stretch, from, to)
  require part.size == stretch.size, every at, cell in stretch { part[at] == cells[cell] }

  spec route = tour.cells_of(cells)[from..to + 1]
  claim is_path(route) and is_permutation(route, part)

  same_items_once(route, part)
}

// A chain of steps can't span more places than it has steps.
pub proof fn stays_near(tour: Tour, chain: [Int]) {
  require chain.size >= 1, every at in 1..chain.size { tour.joins(chain[at], chain[at - 1]) }
  claim -chain.size
    < (tour.places.get(chain[0]) else 0) - (tour.places.get(chain[chain.size - 1]) else 0)
    < chain.size

  if chain.size > 1 { stays_near(tour, chain[..chain.size - 1]) }
}

proof fn same_items_once<T: Exact>(a: [T], b: [T]) {
  require a.all_distinct(item => item), b.all_distinct(item => item)
  require every item in a { b.has(item) }
  require every item in b { a.has(item) }
  claim is_permutation(a, b)
}

// If no step between two places changes a flag, the cells there all have the same flag.
pub proof fn flag_stays(tour: Tour, flags: [Bool], from: Int, to: Int) {
  require flags.size == tour.size(), 0 <= from, to <= tour.size()
  require every at in from + 1..to { flags[tour.order[at - 1]] == flags[tour.order[at]] }
  claim every at in from..to { flags[tour.order[at]] == flags[tour.order[from]] }
  decreases max(to, 0)

  if to > from + 1 { flag_stays(tour, flags, from, to - 1) }
}
