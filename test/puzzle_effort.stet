// Sets and checks puzzles of which some need more than the default effort, so it fails if either
// job makes no use of more.
import random
import wander { Clue, Puzzle, PuzzleOptions }
import ../tests/helpers/routes { square_route }

const effort = 600_000_000

data Unfinished { seed: Int }
data Undecided { seed: Int }

fn main() {
  for seed in 0..10 {
    var rng = random.new(1)
    setting = wander.set_puzzle(square_route(14, seed), edit rng, PuzzleOptions { effort })
    if setting is :unfinished(_) { fail Unfinished { seed } }

    region = copy square_route(30, seed).cells
    clues =
      List.filled_by(region.size / 8 + 1, at => Clue { cell: region[8 * at], number: 8 * at + 1 })
    if wander.check_puzzle(Puzzle { region, clues }, effort) == :undecided {
      fail Undecided { seed }
    }
  }
}
