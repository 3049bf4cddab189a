// A breadth-first search that can be run again and again, at a cost that depends only on how far
// it spreads.
import ./floor { Floor }
import ./work { Work }

pub type Flood {
  distances: List<Int?>,
  pub readonly reached: List<Int> = [],
  pub readonly work: ProofOnly<Work> = proof_only(Work {}),  // Over all of its floods.
}

// The number of cells that it has room for.
pub spec fn Flood.size(self) -> Int { @distances.size }

pub fn Flood.new(floor: Floor) -> Flood { Flood { distances: List.filled(floor.size(), none) } }

// Spreads out from `source` over the cells that are flagged in `is_inside`. Returns the nearest one
// that passes `is_goal`, which is also given the cell's distance.
pub fn Flood.spread(
  edit self,
  floor: Floor,
  is_inside: [Bool],
  source: Int,
  is_goal: fn(Int, Int) -> Bool,
) -> Int? {
  spec before = old @work

  claim @reached.size <= @size() and @size() == (old self).size()
  claim @work == before.with_flood(@reached.size)

  for cell in @reached { @distances[cell] = none }
  @reached.clear()
  @reached.push(source)
  @distances[source] = 0
  @work = proof_only(before.with_flood(@reached.size))

  var next = 0
  while next < @reached.size {
    invariant @reached.size + @distances.count(distance => distance is none) <= @distances.size
    invariant @work == before.with_flood(@reached.size)
    decreases @distances.size - next

    cell = @reached[next]
    distance = @distances[cell] else panic("a cell that was reached has a distance")
    if is_goal(cell, distance) { return cell }
    for neighbor in floor.neighbors(cell) {
      invariant @reached.size + @distances.count(each => each is none) <= @distances.size
      invariant @work == before.with_flood(@reached.size)

      if is_inside[neighbor] and @distances[neighbor] is none {
        @distances[neighbor] = distance + 1
        @reached.push(neighbor)
        @work = proof_only(before.with_flood(@reached.size))
      }
    }

    next += 1
  }

  none
}

// How many steps a cell is from the last source, or none if the flood stopped before it got there.
pub fn Flood.distance_to(self, cell: Int) -> Int? { @distances[cell] }
