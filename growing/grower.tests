import ../wander { rectangle }

// A grower that has gone right along the top of two rows, and then left for `back` cells. All but
// the cells in `outside` are in its part.
pub fn hairpin(floor: Floor, back: Size, effort: Int, outside: [Int] = []) -> Grower {
  width = floor.size() / 2
  var trail = Trail(floor)
  for cell in 0..width { trail.step_to(cell) }
  for at in 1..=back { trail.step_to(2 * width - at) }
  Grower {
    trail,
    effort_left: effort,
    is_in_part: List.filled_by(floor.size(), cell => not outside.has(cell)),
    full_size: floor.size(),
  }
}

test "a bite costs more the more cells it moves" {
  floor = Floor(rectangle(400, 2))
  (back, price) = each((2, 1), (17, 2), (321, 21))
  var grower = hairpin(floor, back, 1000)
  grower.bite(400 - back + 1)
  expect grower.effort_left == 1000 - price
}
