// A breadth-first search that can be run again and again, at a cost that depends only on how far
// it spreads.
import graph { Graph }
import ./work { Work }

pub type Flood {
  distances: List<Int?>,
  pub readonly reached: List<Int> = [],
  pub readonly work: ProofOnly<Work> = proof_only(Work {}),  // Over all of its floods.
}

// The number of cells that it has room for.
pub spec fn Flood.size(self) -> Int { @distances.size }

pub fn Flood.new(size: Size) -> Flood { Flood { distances: List.filled(size, none) } }

// Spreads out from `source` by the ways that pass `is_open`, which is given a cell, its neighbor
// and the cell's distance. Returns the nearest cell that passes `is_goal`, which is given its
// distance.
pub fn Flood.spread(
  edit self,
  ways: Graph,
  source: Int,
  is_open: fn(Int, Int, Int) -> Bool,
  is_goal: fn(Int, Int) -> Bool,
) -> Int? {
  spec before = old @work

  claim @reached.size <= @size() and @size() == (old self).size()
  claim @work == before.with_flood(@reached.size)

  for cell in @reached { @distances[cell] = none }
  @reached.clear()
  @reached.push(source)
  @distances[source] = 0
  @work = proof_only(before.with_flood(@reached.size))

  var next = 0
  while next < @reached.size {
    invariant @reached.size + @distances.count(distance => distance is none) <= @distances.size
    invariant @work == before.with_flood(@reached.size)
    decreases @distances.size - next

    cell = @reached[next]
    distance = @distances[cell] else panic("a cell that was reached has a distance")
    if is_goal(cell, distance) { return cell }
    for neighbor in ways.successors(cell) {
      invariant @reached.size + @distances.count(each => each is none) <= @distances.size
      invariant @work == before.with_flood(@reached.size)

      if @distances[neighbor] is none and is_open(cell, neighbor, distance) {
        @distances[neighbor] = distance + 1
        @reached.push(neighbor)
        @work = proof_only(before.with_flood(@reached.size))
      }
    }

    next += 1
  }

  none
}

// How many steps a cell is from the last source, or none if the flood stopped before it got there.
pub fn Flood.distance_to(self, cell: Int) -> Int? { @distances[cell] }
