test "each reason is put into words, with its cells in their places" {
  (a, b) = (Cell(1, 2), Cell(3, -4))
  expect "{Refusal.no_cells}" == "the region has no cells"
  expect "{Refusal.same_ends(a)}" == "the route can't both start and end at (1, 2)"
  expect "{Refusal.disconnected(a, b)}" == "there's no way from (1, 2) to (3, -4)"
  expect "{Refusal.not_neighbors(a, b)}"
    == "(1, 2) and (3, -4) can't be linked, since they aren't neighbors"
  expect "{Refusal.too_many_links(a)}" == "(1, 2) has more links than a route could use"
  expect "{Refusal.link_loop(a, b)}" == "the link from (1, 2) to (3, -4) closes a loop"
  expect "{Refusal.cut_off_by_ends(a, b)}" == "the given ends cut (1, 2) off from (3, -4)"
  expect "{Refusal.checkerboard(ColorCounts { dark: 4, light: 5, start: none, end: a })}"
    == "no path to (1, 2) can cover 4 dark and 5 light checkerboard cells"
}
