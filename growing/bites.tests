import ../grid/floor { Floor }
import ../wander { rectangle }
import ./grower { hairpin }

test "a flood costs a unit for each two cells that it reaches" {
  floor = Floor(rectangle(400, 2))

  // The two cells that are left are put out of the part, so it spreads over the other 798.
  var grower = hairpin(floor, 398, 1000, outside: [400, 401]), flood = Flood(floor.size())
  expect aim_at_free_cell(edit grower, edit flood) is none and grower.effort_left == 601
}
