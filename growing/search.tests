import ../refusing/parts { parts_in_order }
import ../wander { rectangle }

test "a search gives up only when its effort is spent, and overspends by a few moves at most" {
  // No route joins these two cells, which are three apart halfway along a wall.
  (floor, effort) = (Floor(rectangle(134, 3)), each(0, 1, 700, 20_000))
  var rng = random.new(each(0..3))
  attempt = cover(floor, parts_in_order(floor, 65, 68, edit rng), effort, edit rng)
  expect attempt.trail.size() < floor.size() and -2 * floor.size() <= attempt.effort_left <= 0
}

// Seeds on squares hardly ever take long enough to show this in their routes.
test "weaving is due after 32 units for each cell, but never on a square with no ends" {
  (width, entry, exit, due) = each(
    (4, none, none, none),
    (5, none, none, some(640)),
    (4, some(0), none, some(512)),
    (4, none, some(0), some(512)),
  )

  floor = Floor(rectangle(width, 4))
  var search = Search(floor, 1000), rng = random.new(0)
  search.cover_part(Part { cells: floor.all_numbers(), entry, exit }, edit rng)
  expect search.schedule.effort_until_due(0) == due
}
