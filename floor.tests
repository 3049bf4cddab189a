import ./wander { cells_in }

test "cells are numbered in reading order, once each" {
  floor = Floor([Cell(0, 1), Cell(1, 0), Cell(0, 0), Cell(1, 0)])
  expect floor.cells == cells_in("##\n#")
  expect floor.number_of(Cell(0, 1)) == 2
  expect floor.number_of(Cell(1, 1)) fails :outside(_)
}

test "a cell's neighbors are all the cells beside it" (region: List<Cell>) {
  floor = Floor(region + cells_in("###\n#.#"))
  for a, cell in floor.cells {
    for b, other in floor.cells {
      expect floor.neighbors(a).has(u32(b)) == cell.is_beside(other)
    }
  }
}
