// Checks a small puzzle with no answer, which README.md gives as one that needs more effort.
import wander { Cell, Clue, Puzzle, check_puzzle }

data Wrong { why: Text }

fn main() {
  puzzle = Puzzle {
    region: wander.rectangle(9, 9),
    clues: [
      Clue { cell: Cell(0, 5), number: 18 },
      Clue { cell: Cell(8, 1), number: 58 },
      Clue { cell: Cell(0, 6), number: 71 },
    ],
  }

  if check_puzzle(puzzle) != :undecided { fail Wrong { why: "README.md calls it undecided" } }
  if check_puzzle(puzzle, 2_000_000_000) != :no_answer { fail Wrong { why: "it has no answer" } }
}
