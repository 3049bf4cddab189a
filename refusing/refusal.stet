// The reasons why a request has no route.
import ../grid/cell { Cell }

pub type Refusal =
  | no_cells
  | outside(Cell)  // The options name this cell, which isn't in the region.
  | same_ends(Cell)  // This is both the start and the end, and the region has other cells.
  | disconnected(Cell, Cell)  // No steps lead from one of these to the other.
  | not_neighbors(Cell, Cell)  // A link joins these.
  | too_many_links(Cell)  // It has more than two, or it's a given end and has more than one.
  | link_loop(Cell, Cell)  // This link closes a loop of links.
  | cut_off_by_links(Cell, Cell)  // The links leave no way for one route to visit both of these.
  | checkerboard(ColorCounts)
  // A cell from each dead end that holds neither the given start nor the given end. A dead end is a
  // cell or an area that walls or links leave with one way in, and there are more of these than the
  // route has ends to spare.
  | dead_ends(List<Cell>)
  // The last two are about what's left of the region once the given ends are taken out, so moving
  // an end may cure them.
  | cut_off_by_ends(Cell, Cell)  // Every way from one of these to the other is through a given end.
  // A cell from each dead end that's left. Each needs an end of the route to itself, and a given
  // end can serve only one that it steps straight into.
  | dead_ends_left_by_ends(List<Cell>)

// A path from `start` to `end` would have to cover this many cells of each color, and can't, since
// it changes color at each step. A cell is dark if x + y is even. The counts are of the whole
// region, or of a part that the path can only enter at `start` and leave at `end`.
pub data ColorCounts { dark: Size, light: Size, start: Cell?, end: Cell? }

Refusal is Shown {
  fn text(self) -> Text {
    match self {
      :no_cells => "the region has no cells"
      :outside(cell) => "{cell} isn't in the region"
      :same_ends(cell) => "the route can't both start and end at {cell}"
      :disconnected(a, b) => "there's no way from {a} to {b}"
      :not_neighbors(a, b) => "{a} and {b} can't be linked, since they aren't neighbors"
      :too_many_links(cell) => "{cell} has more links than a route could use"
      :link_loop(a, b) => "the link from {a} to {b} closes a loop"
      :cut_off_by_links(a, b) => "the links cut {a} off from {b}"
      :checkerboard(counts) => {
        from = counts.start.map(cell => " from {cell}") else ""
        to = counts.end.map(cell => " to {cell}") else ""
        "no path{from}{to} can cover {counts.dark} dark and {counts.light} light checkerboard cells"
      }
      :dead_ends(cells) =>
        "the route has too few free ends to stop in every dead end: {listed(cells)}"
      :cut_off_by_ends(a, b) => "the given ends cut {a} off from {b}"
      :dead_ends_left_by_ends(cells) =>
        "the given ends leave dead ends, and no route can cover them all: {listed(cells)}"
    }
  }
}

fn listed(cells: [Cell]) -> Text { cells.map(cell => "{cell}").join(", ") }
