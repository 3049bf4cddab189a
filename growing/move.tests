import random
import ../grid/cell { Cell }
import ../grid/floor { Floor }
import ../wander { rectangle }

// A trail that goes back and forth along the rows of a rectangle.
fn serpentine(floor: Floor, width: Size) -> Trail {
  var trail = Trail(floor)
  for at in 0..floor.size() {
    (row, column) = (at / width, at % width)
    trail.step_to(row * width + if row % 2 == 0 { column } else { width - 1 - column })
  }

  trail
}

test "each move gains the turns that it says, and keeps the links" {
  var rng = random.new(each(0..5)), floor = Floor(rectangle(5, 5))
  floor.require_links([(Cell(1, 2), Cell(2, 2)), (Cell(3, 3), Cell(4, 3))], none, none)
  var trail = serpentine(floor, 5)
  for _ in 0..3000 {
    proposed = match rng.below(4) {
      0 => end_move(trail, :head, edit rng)
      1 => end_move(trail, :tip, edit rng)
      else => reconnection(trail, rng.below(trail.size()), edit rng)
    }

    move = proposed else continue
    expected = trail.path().turns + move.turns_gained(trail)
    move.apply(edit trail)
    expect trail.path().turns == expected
    expect [(11, 12), (18, 19)].all(((a, b)) => (trail.place_of(a) - trail.place_of(b)).abs() == 1)
  }
}

// There are 8 routes between two corners of one side of a 4 by 4 square (OEIS A000532).
test "reconnections reach every route between two fixed ends" {
  var rng = random.new(0)
  floor = Floor(rectangle(4, 4))
  var trail = serpentine(floor, 4), seen = Set<List<Int>>()
  for _ in 0..5000 {
    if reconnection(trail, rng.below(trail.size()), edit rng) is some(move) {
      move.apply(edit trail)
    }

    expect trail.order[0] == 0 and trail.tip() == 12
    seen.add(trail.order)
  }

  expect seen.size == 8
}

// A 3 by 3 square has 40 routes, counting each direction (OEIS A096969).
test "end moves reach every route of a small square" {
  var rng = random.new(0)
  floor = Floor(rectangle(3, 3))
  var trail = serpentine(floor, 3), seen = Set<List<Int>>()
  for _ in 0..5000 {
    if end_move(trail, End.all[rng.below(2)], edit rng) is some(move) { move.apply(edit trail) }
    seen.add(trail.order)
  }

  expect seen.size == 40
}
