import ../grid/floor { Floor }
import ../wander { rectangle }
import ./grower { hairpin }

test "only a longer stretch is kept, at a unit for each 32 cells, and restoring it costs no more" {
  floor = Floor(rectangle(60, 2))
  var long = hairpin(floor, 10, 100), short = hairpin(floor, 5, 100), longest = Longest()
  longest.note(edit long)
  longest.note(edit short)
  longest.restore(edit short)
  expect short.trail.order == long.trail.order and short.trail.size() == 70
  expect long.effort_left == 98 and short.effort_left == 100
}
