// Making a region from a picture or a rectangle.
import wander { Cell, cells_in, rectangle }

test "a picture's columns are counted in characters" {
  expect cells_in("·#\n##\n") == [Cell(1, 0), Cell(0, 1), Cell(1, 1)]
  expect cells_in("#o", 'o') == [Cell(1, 0)]
}

test "a picture's lines may end in CR LF, and may be empty" {
  expect cells_in("#.\r\n\r\n.#\r\n") == [Cell(0, 0), Cell(1, 2)]
  expect cells_in("").is_empty()
}

expect rectangle(0, 3).is_empty()

test "a rectangle with no width is made at once, however tall it is" {
  expect rectangle(0, Size.largest()).is_empty()
}

test "a rectangle with a side of 0 is empty, whatever its other side is" (side: Size) {
  expect rectangle(0, side).is_empty() and rectangle(side, 0).is_empty()
}
