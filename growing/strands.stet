// Steps that have been chosen all over a part, in no order. Once each cell has two, they form one
// strand between the part's ends and any number of loops, and with no loops they're a route.
//
// The nodes are the part's cells, by their indexes in it, and then two pegs. A peg has one step, to
// the cell where the route starts or ends, so a free end is moved just as any other step is.
import graph { Graph, UnionFind }
import random { Rng }
import ../grid/floor { Floor }
import ../refusing/checkerboard { is_dark }
import ../refusing/parts { Part }

// The nodes that one node has a chosen step or a link to, and `vacant` for the rest. It only has
// three partway through a flip. Floods over a large part are much slower if these are Lists.
type Partners = [i32; 3]

const vacant = -1

// `steps` and `links` mean what they do in Floor.
pub type Strands {
  steps: Graph,            // The steps that a route may take.
  links: List<Partners>,   // The steps that it has to take, which are never dropped.
  chosen: List<Partners>,  // The steps that it takes for now.
}

// It begins with just the part's links.
pub fn Strands.new(floor: Floor, part: Part, edit rng: Rng) -> Strands {
  claim result.size() <= part.cells.size + 2

  var nodes = Map<Int, Int>()
  for node, cell in part.cells { nodes[cell] = node }

  var steps = part.cells.map(cell => floor.neighbors(cell).filter_map(other => nodes.get(other)))
  for cells in possible_ends(floor, part, edit rng) {
    peg = steps.size
    ends = cells.filter_map(cell => nodes.get(cell))
    for end in ends { steps[end].push(peg) }
    steps.push(ends)
  }

  // Their order decides between walks that are equally short.
  for edit others in steps { rng.shuffle(edit others) }

  var links = List<Partners>.filled(steps.size, [vacant; 3])
  for node, cell in part.cells {
    for other in floor.linked_to(cell) {
      if nodes.get(other) is some(partner) { toggle(edit links[node], partner) }
    }
  }

  Strands { steps: Graph.of_lists(steps), links, chosen: links }
}

// The cells where a route could start, and those where it could then end. Each list has just one
// color, so every step leads from a dark node to a light one, even at a peg.
fn possible_ends(floor: Floor, part: Part, edit rng: Rng) -> List<List<Int>> {
  dark = part.cells.filter(cell => is_dark(floor.cells[cell]))
  light = part.cells.filter(cell => not is_dark(floor.cells[cell]))
  is_start_dark = if dark.size != light.size {
    dark.size > light.size
  } else if part.entry is some(entry) {
    dark.has(entry)
  } else if part.exit is some(exit) {
    light.has(exit)
  } else {
    rng.below(2) == 0
  }

  is_end_dark = is_start_dark == (dark.size != light.size)
  [(part.entry, is_start_dark), (part.exit, is_end_dark)].map(((given, has_to_be_dark)) => {
    if given is some(cell) { [cell] } else if has_to_be_dark { dark } else { light }
  })
}

pub fn Strands.size(self) -> Size { @chosen.size }

pub fn Strands.start_peg(self) -> Int { @size() - 2 }

pub fn Strands.is_peg(self, node: Int) -> Bool { node >= @start_peg() }

// The pegs that have a choice of cells. Each may step to any cell of one color.
pub fn Strands.free_pegs(self) -> List<Int> {
  [@start_peg(), @start_peg() + 1].filter(peg => @steps.successors(peg).size > 1)
}

pub fn Strands.lacks_step(self, node: Int) -> Bool {
  @chosen[node].count(other => other != vacant) < if @is_peg(node) { 1 } else { 2 }
}

// The next three add to `found` the nodes that this one has such a step to. Only the last looks at
// all that it may take, since a peg may have as many as half of the cells.
pub fn Strands.list_chosen_steps(self, node: Int, edit found: List<Int>) {
  for other in @chosen[node] {
    if other != vacant { found.push(other) }
  }
}

pub fn Strands.list_steps_to_drop(self, node: Int, edit found: List<Int>) {
  for other in @chosen[node] {
    if other != vacant and not @links[node].has(other) { found.push(other) }
  }
}

pub fn Strands.list_steps_to_choose(self, node: Int, edit found: List<Int>) {
  for other in @steps.successors(node) {
    if not @chosen[node].has(i32(other)) { found.push(other) }
  }
}

// Along a walk, drops each step that's chosen and chooses each that isn't. If those come by turns,
// only the walk's two ends gain or lose a step.
pub fn Strands.flip(edit self, walk: [Int]) {
  for at in 1..walk.size {
    toggle(edit @chosen[walk[at - 1]], walk[at])
    toggle(edit @chosen[walk[at]], walk[at - 1])
  }
}

fn toggle(edit partners: Partners, node: Int) {
  if partners.find(i32(node)) is some(at) {
    partners[at] = vacant
  } else {
    partners[partners.find(vacant) else panic("a node has two steps at most")] = i32(node)
  }
}

// The steps between cells that are in different groups, each in both directions.
pub fn Strands.gaps(self, edit groups: UnionFind) -> List<(Int, Int)> {
  var gaps = List<(Int, Int)>()
  for a in 0..@start_peg() {
    for b in @steps.successors(a) {
      if not @is_peg(b) and groups.find(a) != groups.find(b) { gaps.push((a, b)) }
    }
  }

  gaps
}
