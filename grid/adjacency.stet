// For each cell's number, the numbers of up to four cells that it's joined to. It's a Graph with
// the claims that proofs about a floor need.
import graph { Graph }

pub type Adjacency { graph: Graph }
  claim @graph.first_edge(@graph.node_count) == @graph.targets.size
  claim every cell in 0..@graph.node_count {
    0 <= @graph.first_edge(cell + 1) - @graph.first_edge(cell) <= 4
  }

pub fn Adjacency.new() -> Adjacency {
  claim result.size() == 0

  Adjacency { graph: Graph() }
}

pub fn Adjacency.size(self) -> Size { @graph.node_count }

pub fn Adjacency.of(self, cell: Int) -> [u32] {
  claim result.size <= 4

  @graph.successors(cell)
}

pub spec fn Adjacency.joins(self, a: Int, b: Int) -> Bool {
  opaque

  0 <= a < @size() and any other in @of(a) { other == b }
}

// Adds the next cell.
pub fn Adjacency.push(edit self, others: [Int]) {
  require others.size <= 4
  claim @size() == (old self).size() + 1
  claim every a: Int {
    every b: Int {
      @joins(a, b) == if a == (old self).size() { others.has(b) } else { (old self).joins(a, b) }
    }
  }

  for other in others { @graph.add(other) }

  @graph.end_node()
}

// Flags each cell that joins lead to from `source`, by ways that avoid those that are flagged in
// `is_avoided`. Those stay flagged.
pub fn Adjacency.reached_from(self, source: Int, is_avoided: [Bool]) -> List<Bool> {
  require is_avoided.size == @size(), 0 <= source < @size()
  claim result.size == @size() and result[source]
  claim every a in 0..result.size {
    if is_avoided[a] { result[a] }
  }

  claim every a in 0..result.size {
    every b in 0..result.size {
      if result[a] and not is_avoided[a] and @joins(a, b) { result[b] }
    }
  }

  @graph.extend_reached(copy is_avoided, [source])
}
