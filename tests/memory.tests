// README.md promises that a check takes at most about 20 bytes for each unit of effort, beyond what
// the floor itself takes. These count every byte that's asked for, even if it's soon freed.
import sim
import wander { Puzzle, check_puzzle, rectangle }

fn bytes_beyond_floor(puzzle: Puzzle, effort: Size) -> Int {
  sim.bytes_allocated(() => { _ = check_puzzle(puzzle, effort) })
    - sim.bytes_allocated(() => { _ = check_puzzle(puzzle, 0) })
}

// This is 93 by 93 in small: its cells are just over a power of two, and the effort just lists
// them.
test "checking 23 by 23 with no clues keeps within 20 bytes for each unit of effort" {
  expect bytes_beyond_floor(Puzzle { region: rectangle(23, 23) }, 305_000) <= 20 * 305_000
}
