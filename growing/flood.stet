// A breadth-first search that can be run again and again, at a cost that depends only on how far
// it spreads.
import ../proving/work { Work }

// Flooding this many cells takes about as long as a step, which is one unit of effort.
pub const flooded_cells_per_unit = 2

pub type Flood {
  distances: List<Int?>,
  came_from: List<Int>,
  beside: List<Int> = [],  // Just room to work in.
  pub readonly reached: List<Int> = [],
  pub readonly work: ProofOnly<Work> = proof_only(Work {}),  // Over all of its floods.
}

// The number of cells that it has room for.
pub spec fn Flood.size(self) -> Int { @distances.size }

pub fn Flood.new(size: Size) -> Flood {
  Flood { distances: List.filled(size, none), came_from: List.filled(size, 0) }
}

// Spreads out from `source` to the cells that `list_beside` adds to its list, and returns the
// nearest one that passes `is_goal`. Both are given a cell and its distance.
pub fn Flood.spread(
  edit self,
  source: Int,
  list_beside: fn(Int, Int, edit List<Int>),
  is_goal: fn(Int, Int) -> Bool,
) -> Int? {
  spec before = old @work

  claim @reached.size <= @size() and @size() == (old self).size()
  claim @work == before.with_flood(@reached.size)

  for cell in @reached { @distances[cell] = none }
  @reached.clear()
  @reached.push(source)
  @distances[source] = 0
  @work = proof_only(before.with_flood(@reached.size))

  var next = 0
  while next < @reached.size {
    invariant @reached.size + @distances.count(distance => distance is none) <= @distances.size
    invariant @work == before.with_flood(@reached.size)
    decreases @distances.size - next

    cell = @reached[next]
    distance = @distances[cell] else panic("a cell that was reached has a distance")
    if is_goal(cell, distance) { return cell }
    @beside.clear()
    list_beside(cell, distance, edit @beside)
    for neighbor in @beside {
      invariant @reached.size + @distances.count(each => each is none) <= @distances.size
      invariant @work == before.with_flood(@reached.size)

      if @distances[neighbor] is none {
        @distances[neighbor] = distance + 1
        @came_from[neighbor] = cell
        @reached.push(neighbor)
        @work = proof_only(before.with_flood(@reached.size))
      }
    }

    next += 1
  }

  none
}

// How many steps a cell is from the last source, or none if the flood stopped before it got there.
pub fn Flood.distance_to(self, cell: Int) -> Int? { @distances[cell] }

// A shortest walk to the last source from a cell that the flood reached.
pub fn Flood.walk_back_from(self, cell: Int) -> List<Int> {
  var walk: List<Int> = [cell]
  for at in 0..(@distances[cell] else panic("the flood reached the cell")) {
    walk.push(@came_from[walk[at]])
  }

  walk
}
