// Steps that have been chosen all over a room, in no order. Once each cell has two, they form one
// strand between the room's ends and any number of loops, and with no loops they're a route.
//
// The nodes are the room's cells, by their indexes in it, and then two pegs. A peg has one step, to
// the cell where the route starts or ends, so a free end is moved just as any other step is.
import graph { Graph, UnionFind }
import random { Rng }
import ./checkerboard { is_dark }
import ./floor { Floor }
import ./room { Room }

pub type Strands {
  pub readonly ways: Graph,  // The steps that could be chosen.
  steps: List<List<Int>>,    // For each node, those that it has a step to.
  links: List<List<Int>>,    // The steps that can't be dropped.
}

// It begins with just the room's links.
pub fn Strands.new(floor: Floor, room: Room, edit rng: Rng) -> Strands {
  var nodes = Map<Int, Int>()
  for node, cell in room.cells { nodes[cell] = node }

  var ways = room.cells.map(cell => floor.neighbors(cell).filter_map(other => nodes.get(other)))
  var links = room.cells.map(cell => floor.linked_to(cell).filter_map(other => nodes.get(other)))
  for cells in possible_ends(floor, room, edit rng) {
    peg = ways.size
    ends = cells.filter_map(cell => nodes.get(cell))
    for end in ends { ways[end].push(peg) }
    ways.push(ends)
    links.push([])
  }

  Strands { ways: Graph.of_lists(ways), steps: links, links }
}

// The cells where a route could start, and those where it could then end. Each list has just one
// color, so every way leads from a dark node to a light one, even at a peg.
fn possible_ends(floor: Floor, room: Room, edit rng: Rng) -> List<List<Int>> {
  dark = room.cells.filter(cell => is_dark(floor.cells[cell]))
  light = room.cells.filter(cell => not is_dark(floor.cells[cell]))
  is_start_dark = if dark.size != light.size {
    dark.size > light.size
  } else if room.entry is some(entry) {
    dark.has(entry)
  } else if room.exit is some(exit) {
    light.has(exit)
  } else {
    rng.below(2) == 0
  }

  is_end_dark = is_start_dark == (dark.size != light.size)
  [(room.entry, is_start_dark), (room.exit, is_end_dark)].map(((given, has_to_be_dark)) => {
    if given is some(cell) { [cell] } else if has_to_be_dark { dark } else { light }
  })
}

pub fn Strands.size(self) -> Size { @steps.size }

pub fn Strands.start_peg(self) -> Int { @size() - 2 }

pub fn Strands.is_peg(self, node: Int) -> Bool { node >= @start_peg() }

pub fn Strands.lacks_step(self, node: Int) -> Bool {
  @steps[node].size < if @is_peg(node) { 1 } else { 2 }
}

pub fn Strands.has_step(self, a: Int, b: Int) -> Bool { @steps[a].has(b) }

pub fn Strands.can_drop(self, a: Int, b: Int) -> Bool { @has_step(a, b) and not @links[a].has(b) }

// Along a walk, drops each step that's chosen and chooses each that isn't. If those come by turns,
// only the walk's two ends gain or lose a step.
pub fn Strands.flip(edit self, walk: [Int]) {
  for at in 1..walk.size {
    for (a, b) in [(walk[at - 1], walk[at]), (walk[at], walk[at - 1])] {
      if @steps[a].find(b) is some(index) {
        _ = @steps[a].swap_remove(index)
      } else {
        @steps[a].push(b)
      }
    }
  }
}

// The ways between cells that are in different groups, each in both directions.
pub fn Strands.gaps(self, edit groups: UnionFind) -> List<(Int, Int)> {
  var gaps = List<(Int, Int)>()
  for a in 0..@start_peg() {
    for b in @ways.successors(a) {
      if not @is_peg(b) and groups.find(a) != groups.find(b) { gaps.push((a, b)) }
    }
  }

  gaps
}
