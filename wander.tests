test "a picture's columns are counted in characters" {
  expect cells_in("·#\n##\n") == [Cell(1, 0), Cell(0, 1), Cell(1, 1)]
  expect cells_in("#o", 'o') == [Cell(1, 0)]
}

expect rectangle(0, 3).is_empty()
