import ../refusing/parts { parts_in_order }
import ../wander { rectangle }

// A search that has gone right along the top of two rows, and then left for `back` cells.
fn hairpin(floor: Floor, back: Size, effort: Int) -> Search {
  width = floor.size() / 2
  var trail = Trail(floor)
  for cell in 0..width { trail.step_to(cell) }
  for at in 1..=back { trail.step_to(2 * width - at) }
  Search {
    trail,
    effort_left: effort,
    is_in_part: List.filled(floor.size(), true),
    full_size: floor.size(),
  }
}

test "a bite costs more the more cells it moves" {
  floor = Floor(rectangle(400, 2))
  (back, price) = each((2, 1), (17, 2), (321, 21))
  var search = hairpin(floor, back, 1000)
  search.bite(400 - back + 1)
  expect search.effort_left == 1000 - price
}

test "a flood costs a unit for each two cells that it reaches" {
  floor = Floor(rectangle(400, 2))
  var search = hairpin(floor, 398, 1000), flood = Flood(floor.size())

  // The two cells that are left are put out of the part, so it spreads over the other 798.
  for cell in [400, 401] { search.is_in_part[cell] = false }
  expect search.aim_at_free_cell(edit flood) is none and search.effort_left == 601
}

test "a search gives up only when its effort is spent, and overspends by a few moves at most" {
  // No route joins these two cells, which are three apart halfway along a wall.
  (floor, effort) = (Floor(rectangle(134, 3)), each(0, 1, 700, 20_000))
  var rng = random.new(each(0..3))
  attempt = cover(floor, parts_in_order(floor, 65, 68, edit rng), effort, edit rng)
  expect attempt.trail.size() < floor.size() and -2 * floor.size() <= attempt.effort_left <= 0
}

// Seeds on squares hardly ever take long enough to show this in their routes.
test "weaving is due after 32 units for each cell, but never on a square with no ends" {
  (width, entry, exit, due) = each(
    (4, none, none, none),
    (5, none, none, some(640)),
    (4, some(0), none, some(512)),
    (4, none, some(0), some(512)),
  )

  floor = Floor(rectangle(width, 4))
  var search = Search {
    trail: Trail(floor),
    effort_left: 1000,
    is_in_part: List.filled(floor.size(), false),
  }

  var flood = Flood(floor.size()), rng = random.new(0)
  search.cover_part(Part { cells: floor.all_numbers(), entry, exit }, edit flood, edit rng)
  expect search.schedule.effort_until_due(0) == due
}
