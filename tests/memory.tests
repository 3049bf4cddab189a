// README.md promises that a check takes at most about 20 bytes for each unit of effort, beyond what
// the floor itself takes. These count every byte that's asked for, even if it's soon freed.
import random
import sim
import wander { Clue, Options, Puzzle, check_puzzle, rectangle }
import ./helpers/routes { route_over }

fn bytes_beyond_floor(puzzle: Puzzle, effort: Size) -> Int {
  sim.bytes_allocated(() => { _ = check_puzzle(puzzle, effort) })
    - sim.bytes_allocated(() => { _ = check_puzzle(puzzle, 0) })
}

// This is 93 by 93 in small: its cells are just over a power of two, and the effort just lists
// them.
test "checking 23 by 23 with no clues keeps within 20 bytes for each unit of effort" {
  expect bytes_beyond_floor(Puzzle { region: rectangle(23, 23) }, 305_000) <= 20 * 305_000
}

test "any check keeps within 20 bytes for each unit of effort, and 300 more for each cell" {
  var rng = random.new(each(0..20))
  for _ in 0..25 {
    region = rectangle(rng.between(10, 40), rng.between(1, 20))
    cells = route_over(region, edit rng, Options { reshaping_rounds: 8 }).cells
    clues = List
      .filled_by(rng.below(1 << rng.below(6)), _ => rng.below(cells.size))
      .map(at => Clue { cell: cells[at], number: at + 1 })

    // Memory is greatest for its effort when that's about enough to list the candidates.
    effort = rng.between(1, 2 * cells.size * cells.size / (1 + clues.size))
    expect bytes_beyond_floor(Puzzle { region, clues }, effort) <= 20 * effort + 300 * cells.size
  }
}
