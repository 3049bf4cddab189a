import ../wander { cells_in }

test "cells are numbered in reading order, once each" {
  floor = Floor([Cell(0, 1), Cell(1, 0), Cell(0, 0), Cell(1, 0)])
  expect floor.cells == cells_in("##\n#")
  expect floor.number_of(Cell(0, 1)) == 2
  expect floor.number_of(Cell(1, 1)) fails :outside(_)
}

test "a cell's neighbors are all the cells beside it" (region: List<Cell>) {
  floor = Floor(region + cells_in("###\n#.#"))
  for a, cell in floor.cells {
    for b, other in floor.cells {
      expect floor.neighbors(a).has(u32(b)) == cell.is_beside(other)
    }
  }
}

test "a floor is a plain square only if it's a whole one with no links" {
  for picture in ["#", "##\n##", "....\n.###\n.###\n.###"] {
    expect Floor(cells_in(picture)).is_plain_square()
  }

  for picture in ["##", "####", "#\n#\n#\n#", "##\n#", ".##\n##", "##\n.##", "###\n###"] {
    expect not Floor(cells_in(picture)).is_plain_square()
  }

  var linked = Floor(cells_in("##\n##"))
  linked.require_links([(Cell(0, 1), Cell(1, 1))], none, none)
  expect not linked.is_plain_square()
}
