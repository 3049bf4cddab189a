// Each step of a path goes from a dark cell to a light one or back. So the colors of its two ends
// fix how many more dark cells than light ones it covers: one, none or minus one.
import ../grid/cell { Cell }
import ../grid/path { is_path }
import ./refusal { ColorCounts, Refusal }

// Fails if counting colors shows that no path from `start` to `end` covers just these cells.
pub fn check(cells: [Cell], start: Cell?, end: Cell?) fails Refusal {
  claim succeeds == counts_fit(cells, start, end)

  dark = cells.count(cell => is_dark(cell))
  light = cells.size - dark
  proof shades_add_up(cells)
  fits = match dark - light {
    1 => may_be(start, dark: true) and may_be(end, dark: true)
    -1 => may_be(start, dark: false) and may_be(end, dark: false)
    0 => not (start is some(first) and end is some(last) and is_dark(first) == is_dark(last))
    else => false
  }

  if not fits { fail :checkerboard(ColorCounts { dark, light, start, end }) }
}

pub fn is_dark(cell: Cell) -> Bool { cell.x.floor_mod(2) == cell.y.floor_mod(2) }

fn may_be(end: Cell?, dark: Bool) -> Bool {
  if end is some(cell) { is_dark(cell) == dark } else { true }
}

// If any path covers the cells and has the ends that were asked for, the check passes.
pub proof fn refuses_no_route(route: [Cell], cells: [Cell], start: Cell?, end: Cell?) {
  require is_path(route), is_permutation(route, cells)
  require start is none or start == route.first(), end is none or end == route.last()
  claim counts_fit(cells, start, end)

  colors_alternate(route)
}

proof fn colors_alternate(route: [Cell]) {
  require is_path(route)
  claim 2 * route.sum(cell => shade(cell)) == shade(route[0]) + shade(route[route.size - 1])

  if route.size > 1 { colors_alternate(route[..route.size - 1]) }
}

proof fn shades_add_up(cells: [Cell]) {
  claim cells.sum(cell => shade(cell)) == 2 * cells.count(cell => is_dark(cell)) - cells.size

  if cells.size > 0 { shades_add_up(cells[..cells.size - 1]) }
}

spec fn shade(cell: Cell) -> Int {
  if (cell.x + cell.y).floor_mod(2) == 0 { 1 } else { -1 }
}

spec fn may_have_shade(end: Cell?, wanted: Int) -> Bool {
  if end is some(cell) { shade(cell) == wanted } else { true }
}

// Whether the ends can have shades that account for the surplus of one color.
pub spec fn counts_fit(cells: [Cell], start: Cell?, end: Cell?) -> Bool {
  any first in [1, -1] {
    any last in [1, -1] {
      may_have_shade(start, first)
        and may_have_shade(end, last)
        and 2 * cells.sum(cell => shade(cell)) == first + last
    }
  }
}
