// Which requests NOTES.md says to refuse, and which reasons are true of them, written slowly and
// plainly. It calls none of the package's functions.
import ../../wander { Cell, ColorCounts, Options, Refusal }
import ./model { touch }

// The grounds for a refusal, in the order that they're given.
pub type Ground =
  | shape
  | ends
  | links
  | colors
  | dead_ends
  | part_colors
  | part_links
  | pieces_left
  | dead_ends_left

// The region has no repeats.
pub data Request { region: [Cell], options: Options }

pub fn Request.first_ground(self) -> Ground? {
  Ground.all.first_where(ground => not @reasons(ground).is_empty())
}

pub fn Request.is_reason(self, refusal: Refusal, ground: Ground) -> Bool {
  // Any cell of a dead end may stand for it.
  if refusal is :dead_ends(cells) and ground == :dead_ends {
    return names_each(cells, @open_dead_ends())
  }

  if refusal is :dead_ends_left_by_ends(cells) and ground == :dead_ends_left {
    return names_each(cells, @dead_ends_of(@cells_left()))
  }

  // One part's links may be looked at before another's colors.
  @reasons(ground).has(refusal) or (ground == :part_colors and @reasons(:part_links).has(refusal))
}

fn names_each(cells: [Cell], areas: [List<Cell>]) -> Bool {
  cells.size == areas.size and areas.all(area => cells.any(cell => area.has(cell)))
}

// Every true reason on one ground, given that no earlier ground has any.
fn Request.reasons(self, ground: Ground) -> List<Refusal> {
  match ground {
    :shape => @shape_reasons()
    :ends => @end_reasons()
    :links => @link_reasons()
    :colors =>
      Part { cells: copy @region, entry: @options.start, exit: @options.end }.color_reasons()
    :dead_ends => @dead_end_reasons()
    :part_colors => @parts().flat_map(part => part.color_reasons())
    :part_links => @parts().flat_map(part => @shortcut_reasons(part))
    :pieces_left =>
      pairs_apart(@pieces_of(@cells_left())).map(((a, b)) => Refusal.cut_off_by_ends(a, b))
    :dead_ends_left => @dead_end_left_reasons()
  }
}

fn Request.shape_reasons(self) -> List<Refusal> {
  if @region.is_empty() { return [:no_cells] }
  pairs_apart(pieces(@region, touch)).map(((a, b)) => Refusal.disconnected(a, b))
}

fn Request.end_reasons(self) -> List<Refusal> {
  var found = @outsiders(@given_ends())
  if @given_ends() is [start, end] and start == end and @region.size > 1 {
    found.push(:same_ends(start))
  }

  found
}

fn Request.link_reasons(self) -> List<Refusal> {
  var found = List<Refusal>()
  for (a, b) in @options.links {
    found += @outsiders([a, b])
    if not touch(a, b) { found.push(:not_neighbors(a, b)) }

    // A link closes a loop if the others join its cells without it.
    chains = pieces(@region, (c, d) => @are_linked(c, d) and (c, d) != (a, b) and (d, c) != (a, b))
    if a != b and chains.any(chain => chain.has(a) and chain.has(b)) {
      found.push(:link_loop(a, b))
    }
  }

  for cell in @region {
    if @spare_steps(cell) < 0 { found.push(:too_many_links(cell)) }
  }

  found + pairs_apart(@pieces_of(@region)).map(((a, b)) => Refusal.cut_off_by_links(a, b))
}

fn Request.dead_end_reasons(self) -> List<Refusal> {
  open = @open_dead_ends()
  if open.size + @given_ends().size > 2 { [:dead_ends(open.map(area => area[0]))] } else { [] }
}

// A chain of links from a part's entry to its exit cuts off the rest of that part.
fn Request.shortcut_reasons(self, part: Part) -> List<Refusal> {
  (some(entry), some(exit)) = (part.entry, part.exit) else return []
  pieces(part.cells, (a, b) => @are_linked(a, b))
    .filter(chain => chain.has(entry) and chain.has(exit))
    .flat_map(chain => pairs_apart([chain, part.cells.filter(cell => not chain.has(cell))]))
    .map(((a, b)) => Refusal.cut_off_by_links(a, b))
}

fn Request.dead_end_left_reasons(self) -> List<Refusal> {
  areas = @dead_ends_of(@cells_left())
  if @can_serve(areas, [@options.start, @options.end]) { return [] }
  [:dead_ends_left_by_ends(areas.map(area => area[0]))]
}

// Tries every way of giving each area one of these ends to itself. An end that's none is free.
fn Request.can_serve(self, areas: [List<Cell>], ends: [Cell?]) -> Bool {
  area = areas.first() else return true
  any at in 0..ends.size {
    (ends[at].map(end => area.any(cell => @can_step(end, cell))) else true)
      and @can_serve(areas[1..], ends[..at] + ends[at + 1..])
  }
}

fn Request.cells_left(self) -> List<Cell> { @region.filter(cell => not @given_ends().has(cell)) }

fn Request.given_ends(self) -> List<Cell> { [@options.start, @options.end].filter_map(end => end) }

fn Request.outsiders(self, cells: [Cell]) -> List<Refusal> {
  cells.filter(cell => not @region.has(cell)).map(cell => Refusal.outside(cell))
}

fn Request.are_linked(self, a: Cell, b: Cell) -> Bool {
  touch(a, b) and (@options.links.has((a, b)) or @options.links.has((b, a)))
}

// How many of a route's steps at this cell aren't taken up by links.
fn Request.spare_steps(self, cell: Cell) -> Int {
  steps = if @options.start == cell or @options.end == cell { 1 } else { 2 }
  steps - @region.count(other => @are_linked(cell, other))
}

fn Request.can_step(self, a: Cell, b: Cell) -> Bool {
  touch(a, b) and (@are_linked(a, b) or (@spare_steps(a) > 0 and @spare_steps(b) > 0))
}

fn Request.pieces_of(self, cells: [Cell]) -> List<List<Cell>> {
  pieces(cells, (a, b) => @can_step(a, b))
}

// A cell without which some cells would fall into several sides.
data Doorway { cell: Cell, sides: List<List<Cell>> }

fn Request.doorways_of(self, cells: [Cell]) -> List<Doorway> {
  cells
    .map(cell => Doorway { cell, sides: @pieces_of(cells.filter(other => other != cell)) })
    .filter(doorway => doorway.sides.size > 1)
}

fn Doorway.parts(self, a: Cell, b: Cell) -> Bool {
  a != @cell and b != @cell and not @sides.any(side => side.has(a) and side.has(b))
}

// The smallest areas among these cells that have one way in from the rest of them.
fn Request.dead_ends_of(self, cells: [Cell]) -> List<List<Cell>> {
  doorways = @doorways_of(cells)
  doorways
    .flat_map(doorway => copy doorway.sides)
    .filter(side => not doorways.any(doorway => side.has(doorway.cell)))
}

// The region's dead ends, apart from those that hold a given end.
fn Request.open_dead_ends(self) -> List<List<Cell>> {
  @dead_ends_of(@region).filter(area => not @given_ends().any(end => area.has(end)))
}

// Cells that a route has to cover in one stretch, and where it has to begin and end that.
data Part { cells: List<Cell>, entry: Cell?, exit: Cell? }

// The parts between doorways, each in every direction that a route could cross it.
fn Request.parts(self) -> List<Part> {
  doorways = @doorways_of(@region)
  var groups = Set<List<Cell>>()
  for a in @region {
    for b in @region.filter(other => @can_step(a, other)) {
      groups.add(
        @region.filter(
          cell => not doorways.any(doorway => doorway.parts(cell, a) or doorway.parts(cell, b))
        )
      )
    }
  }

  var parts = List<Part>()
  for cells in groups {
    ways = doorways.filter(doorway => cells.has(doorway.cell))

    // The way from this part to a cell is the doorway that leads there, or else that cell itself.
    starts = @options.start.map(start => way_to(start, cells, ways))
    ends = @options.end.map(end => way_to(end, cells, ways))
    var openings = Set.of(
      ways.map(doorway => some(doorway.cell)) + [starts, ends].filter(way => way is not none)
    ).keys()
    openings.grow_to(2, none)

    for (entry, exit) in [(openings[0], openings[1]), (openings[1], openings[0])] {
      if (starts is none or starts == entry) and (ends is none or ends == exit) {
        parts.push(Part { cells, entry, exit })
      }
    }
  }

  parts
}

fn way_to(goal: Cell, cells: [Cell], doorways: [Doorway]) -> Cell {
  doorways.first_where(doorway => cells.any(cell => doorway.parts(cell, goal)))?.cell else goal
}

// Tries both ways of alternating colors along a path of this many cells.
fn Part.color_reasons(self) -> List<Refusal> {
  dark = @cells.count(is_dark)
  for first in 0..2 {
    colors = List.filled_by(@cells.size, at => (first + at) % 2 == 0)
    if colors.count(color => color) == dark
        and (@entry is none or @entry.map(is_dark) == colors.first())
        and (@exit is none or @exit.map(is_dark) == colors.last()) {
      return []
    }
  }

  [:checkerboard(ColorCounts { dark, light: @cells.size - dark, start: @entry, end: @exit })]
}

fn is_dark(cell: Cell) -> Bool { (cell.x + cell.y) % 2 == 0 }

// Sorts cells into the groups that hang together.
fn pieces(cells: [Cell], are_joined: fn(Cell, Cell) -> Bool) -> List<List<Cell>> {
  var found = List<List<Cell>>()
  for cell in cells {
    var merged: List<Cell> = [cell], rest = List<List<Cell>>()
    for piece in take found {
      if piece.any(other => are_joined(cell, other)) { merged += piece } else { rest.push(piece) }
    }

    found = rest + [merged]
  }

  found
}

// Each two cells that are in different pieces, both ways round.
fn pairs_apart(groups: [List<Cell>]) -> List<(Cell, Cell)> {
  var pairs = List<(Cell, Cell)>()
  for one in groups {
    for other in groups.filter(group => group != one) {
      pairs += one.flat_map(a => other.map(b => (a, b)))
    }
  }

  pairs
}
