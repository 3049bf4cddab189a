// A breadth-first search that can be run again and again, at a cost that depends only on how far
// it spreads. Its nodes are numbered from 0, and may be a floor's cells or weaving's cells and
// pegs.
import ../proving/work { Work }

// Flooding this many nodes takes about as long as a step, which is one unit of effort.
pub const flooded_nodes_per_unit = 2

pub type Flood {
  distances: List<Int?>,
  came_from: List<Int>,
  beside: List<Int> = [],  // Just room to work in.
  pub readonly reached: List<Int> = [],
  pub readonly work: ProofOnly<Work> = proof_only(Work {}),  // Over all of its floods.
}

// The number of nodes that it has room for.
pub spec fn Flood.size(self) -> Int { @distances.size }

pub fn Flood.new(size: Size) -> Flood {
  Flood { distances: List.filled(size, none), came_from: List.filled(size, 0) }
}

// Spreads out from `source` to the nodes that `list_beside` adds to its list, and returns the
// nearest one that passes `is_goal`. Both are given a node and its distance.
pub fn Flood.spread(
  edit self,
  source: Int,
  list_beside: fn(Int, Int, edit List<Int>),
  is_goal: fn(Int, Int) -> Bool,
) -> Int? {
  spec before = old @work

  claim @reached.size <= @size() and @size() == (old self).size()
  claim @work == before.with_flood(@reached.size)

  for node in @reached { @distances[node] = none }
  @reached.clear()
  @reached.push(source)
  @distances[source] = 0
  @work = proof_only(before.with_flood(@reached.size))

  var next = 0
  while next < @reached.size {
    invariant @reached.size + @distances.count(distance => distance is none) <= @distances.size
    invariant @work == before.with_flood(@reached.size)
    decreases @distances.size - next

    node = @reached[next]
    distance = @distances[node] else panic("a node that was reached has a distance")
    if is_goal(node, distance) { return node }
    @beside.clear()
    list_beside(node, distance, edit @beside)
    for neighbor in @beside {
      invariant @reached.size + @distances.count(each => each is none) <= @distances.size
      invariant @work == before.with_flood(@reached.size)

      if @distances[neighbor] is none {
        @distances[neighbor] = distance + 1
        @came_from[neighbor] = node
        @reached.push(neighbor)
        @work = proof_only(before.with_flood(@reached.size))
      }
    }

    next += 1
  }

  none
}

// How many steps a node is from the last source, or none if the flood stopped before it got there.
pub fn Flood.distance_to(self, node: Int) -> Int? { @distances[node] }

// A shortest walk to the last source from a node that the flood reached.
pub fn Flood.walk_back_from(self, node: Int) -> List<Int> {
  var walk: List<Int> = [node]
  for at in 0..(@distances[node] else panic("the flood reached the node")) {
    walk.push(@came_from[walk[at]])
  }

  walk
}
