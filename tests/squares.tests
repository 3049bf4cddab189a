// People have printed puzzles from seeds on plain squares, so the routes there mustn't change.
import random
import wander { Cell, Options, Percent, rectangle }
import ./helpers/routes { seeded_route }

// Sums up the paths that the first seeds give, and the random number that comes after each.
fn fingerprint(region: [Cell], options: Options, seeds: Size) -> Int {
  var sum = 0
  for seed in 0..seeds {
    var rng = random.new(seed)
    path = match wander.grow(region, edit rng, options) {
      :complete(path) | :incomplete(path) => path
    }

    for cell in path.cells {
      sum = (sum * 1009 + 31 * cell.y + cell.x).floor_mod(1_000_000_007)
    }

    sum = (sum * 1009 + rng.below(1000)) % 1_000_000_007
  }

  sum
}

fn hundred_seeds(side: Size, twistiness: Percent?) -> Int {
  fingerprint(rectangle(side, side), Options { twistiness }, 100)
}

test hundred_seeds {
  6, none  => 432_852_369
  6, 30    => 285_255_649
  9, none  => 341_558_001
  9, 30    => 994_719_530
  30, none => 494_480_719
  30, 30   => 332_646_061
}

// The squares are away from the origin, and their cells are out of order and repeated.
fn every_side(effort: Size?) -> Int {
  var sum = 0
  for side in 1..=30 {
    square = rectangle(side, side).map(cell => Cell(cell.x - 7, cell.y + 4))
    sum += fingerprint(square.reversed() + square, Options { effort, reshaping_rounds: 0 }, 20)
  }

  sum
}

test every_side {
  none => 14_672_359_079
  2000 => 15_550_419_484
}

test "the README's first example prints what it shows" {
  route = seeded_route(rectangle(4, 4), Options { twistiness: 50 }, 7)
  expect route.turns == 7
  expect route.cut([5, 5, 6]).map(piece => "{piece.cells}") == [
    "[(0, 1), (0, 0), (1, 0), (2, 0), (3, 0)]",
    "[(3, 1), (3, 2), (3, 3), (2, 3), (1, 3)]",
    "[(0, 3), (0, 2), (1, 2), (2, 2), (2, 1), (1, 1)]",
  ]
}
