// A breadth-first search that can be run again and again, at a cost that depends only on how far
// it spreads.
import cost
import ./floor { Floor }

pub type Flood { distances: List<Int?>, pub readonly reached: List<Int> = [] }

// The number of cells that it has room for.
pub spec fn Flood.size(self) -> Int { @distances.size }

pub fn Flood.new(floor: Floor) -> Flood { Flood { distances: List.filled(floor.size(), none) } }

// Spreads out from `source` over the cells that are flagged in `is_inside`. Returns the nearest one
// that passes `is_goal`, which is also given the cell's distance.
pub fn Flood.spread(
  edit self,
  floor: Floor,
  is_inside: [Bool],
  source: Int,
  is_goal: fn(Int, Int) -> Bool,
) -> Int? {
  claim cost.steps() <= old @reached.size + 50 * @reached.size
  claim @reached.size <= @size() and @size() == (old self).size()

  for cell in @reached { @distances[cell] = none }
  @reached.clear()
  @reached.push(source)
  @distances[source] = 0

  var next = 0
  while next < @reached.size {
    invariant @reached.size + @distances.count(distance => distance is none) <= @distances.size
    decreases @distances.size - next
    invariant next <= @reached.size and cost.steps() <= old @reached.size + 40 * next + 5

    cell = @reached[next]
    distance = @distances[cell] else panic("a cell that was reached has a distance")
    if is_goal(cell, distance) { return cell }
    for neighbor in floor.neighbors(cell) {
      invariant @reached.size + @distances.count(each => each is none) <= @distances.size

      if is_inside[neighbor] and @distances[neighbor] is none {
        @distances[neighbor] = distance + 1
        @reached.push(neighbor)
      }
    }

    next += 1
  }

  none
}

// How many steps a cell is from the last source, or none if the flood stopped before it got there.
pub fn Flood.distance_to(self, cell: Int) -> Int? { @distances[cell] }
