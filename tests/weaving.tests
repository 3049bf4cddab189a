// Floors that a trail is slow to cover, so that they have to be woven.
import random
import wander { Cell, Options, cells_in }
import ./helpers/model
import ./helpers/outcomes { checked_route, outcome, reason }
import ./helpers/routes { steps_of }
import ./helpers/shapes { large_passages, octagon, ring_of_rooms }

test "a floor that has to be woven gets its ends and links, whichever of them are given" {
  region = each(octagon(24, 9), ring_of_rooms(3, 7, [0]), cells_in(large_passages))
  var rng = random.new(0)
  for seed in 0..12 {
    known = checked_route(region, Options { reshaping_rounds: 8 }, seed)
    options = Options {
      start: if seed % 2 == 0 { known.start() } else { none },
      end: if seed % 4 < 2 { known.end() } else { none },
      links: steps_of(known.cells).filter(_ => rng.chance(0.2 * F64(seed / 4))),
      reshaping_rounds: 0,
    }

    _ = checked_route(region, options, seed + 100)
  }
}

test "woven routes vary with the seed alone, and get their twistiness" {
  (region, options) = (ring_of_rooms(3, 7, [0]), Options { reshaping_rounds: 0 })
  expect checked_route(region, options) == checked_route(region.reversed() + region, options)
  expect Set.of(List.filled_by(10, seed => copy checked_route(region, options, seed).cells)).size
    == 10

  // There are 398 cells between the ends.
  expect checked_route(region, Options { twistiness: 50 }, each(0..3)).turns == 199
}

test "wherever effort runs out on a floor that has to be woven, the path begins at the start" {
  (region, start) = (cells_in(large_passages), Cell(9, 14))
  var completed = Set<Bool>()
  for effort in 0..20_000 by 97 {
    options = Options { start, effort, reshaping_rounds: 0 }
    found = outcome(region, options)
    match found {
      :complete(path) => expect model.is_route(path.cells, region, options)
      :incomplete(path) => expect model.is_path_in(path.cells, region) and path.start() == start
    }

    completed.add(found is :complete(_))
  }

  expect completed.size == 2
}

test "an octagon is still incomplete with little effort, and refused if its colors rule it out" {
  expect outcome(octagon(60, 18), Options { effort: 10 }) is :incomplete(_)
  expect reason(octagon(31, 10)) == "no path can cover 381 dark and 360 light checkerboard cells"
}
