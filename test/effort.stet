// Solves a request for which half of these seeds need more than the default effort, so it fails if
// the search makes no use of more.
import random
import wander { Cell, Options }

data Unsolved { seed: Int }

fn main() {
  passage = wander.rectangle(6000, 2)
  options = Options {
    start: Cell(1500, 0),
    end: Cell(4500, 1),
    effort: 200_000_000,
    reshaping_rounds: 0,
  }

  for seed in 0..10 {
    var rng = random.new(seed)
    if wander.grow(passage, edit rng, options) is :incomplete(_) { fail Unsolved { seed } }
  }
}
