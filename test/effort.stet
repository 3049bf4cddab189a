// Solves requests of which some need more than the default effort, so it fails if the search makes
// no use of more.
import random
import wander { Cell, Options }
import ../tests/helpers/routes { route_over, steps_of }
import ../tests/helpers/shapes { down_from, right_from }

data Unsolved { seed: Int }
data LittleHelp { missed: Int, found_with_more: Int }

const effort = 200_000_000

fn is_solved(region: [Cell], options: Options, seed: Int) -> Bool {
  var rng = random.new(seed)
  wander.grow(region, edit rng, Options { ..options, reshaping_rounds: 0 }) is :complete(_)
}

// The ends of a route over the region, and two fifths of its steps.
fn scattered_links(region: [Cell], seed: Int) -> Options {
  var rng = random.new(seed)
  route = route_over(region, edit rng)
  links = steps_of(route.cells).filter(_ => rng.chance(0.4))
  Options { start: route.start(), end: route.end(), links }
}

fn main() {
  passage = wander.rectangle(6000, 2)
  for seed in 0..10 {
    options = Options { start: Cell(1500, 0), end: Cell(4500, 1), effort }
    if not is_solved(passage, options, seed) { fail Unsolved { seed } }
  }

  square = wander.rectangle(100, 100)
  for seed in 0..100 {
    if not is_solved(square, scattered_links(square, seed), seed) { fail Unsolved { seed } }
  }

  // Both ends are free, and each has to get past all of the links that cross its half.
  crossed = wander.rectangle(4000, 2)
  links = List.filled_by(80, at => down_from(50 * at + 5, 0)) + [right_from(2000, 0)]
  (by_default, with_more) = (Options { links }, Options { links, effort })
  var missed = 0, found_with_more = 0
  for seed in 0..30 {
    if is_solved(crossed, by_default, seed) { continue }
    missed += 1
    found_with_more += Int(is_solved(crossed, with_more, seed))
  }

  Console.print("missed {missed}, and found {found_with_more} of those with more effort")

  // This fails if none was missed, too, since it would then show nothing.
  if 2 * found_with_more <= missed { fail LittleHelp { missed, found_with_more } }
}
