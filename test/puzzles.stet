// Sets and checks puzzles on floors that are too large to finish by default.
import random
import wander { Options, Path, Puzzle, PuzzleOptions }
import ../tests/helpers/routes { puzzle_of, seeded_route, square_route }

data Wrong { name: Text, why: Text }

// Expects a puzzle in time, with at most a quarter of the numbers and none in the blank row, and a
// check to confirm it.
fn run(name: Str, route: Path, time_limit: Duration = 60s, blank_row: Int? = none) {
  options = PuzzleOptions { blank_cells: route.cells.filter(cell => cell.y == blank_row) }
  var rng = random.new(1)
  began = Clock.monotonic()
  puzzle = puzzle_of(wander.set_puzzle(route, edit rng, options))
  took = Clock.monotonic() - began
  Console.print("{name}: {puzzle.clues.size} of {route.cells.size} numbers in {took.ms()} ms")
  if took > time_limit { fail Wrong { name, why: "too slow" } }
  if 4 * puzzle.clues.size > route.cells.size { fail Wrong { name, why: "too many clues" } }
  if puzzle.clues.any(clue => clue.cell.y == blank_row) { fail Wrong { name, why: "not blank" } }
  if wander.check_puzzle(puzzle) != :one_answer(route) { fail Wrong { name, why: "not confirmed" } }
}

fn main() {
  for seed in 0..5 {
    route = square_route(30, seed)
    run("30 by 30", route, 5s)
    run("30 by 30 with a blank row", route, 5s, blank_row: 15)
  }

  (square, unshaped) = (wander.rectangle(200, 200), Options { reshaping_rounds: 0 })
  run("square", seeded_route(square))
  run("square with a blank row", seeded_route(square), blank_row: 100)
  run("square with long straights", seeded_route(square, unshaped))
  run("pillars", seeded_route(square.filter(cell => cell.x % 4 < 2 or cell.y % 4 < 2)))
  run("corridor", seeded_route(wander.rectangle(40_000, 1), unshaped))
  run("ladder", seeded_route(wander.rectangle(20_000, 2)))

  // With no clues there are 1.6 billion candidates, so it has to stop while it's listing them.
  if wander.check_puzzle(Puzzle { region: square }, effort: 20_000_000) != :undecided {
    fail Wrong { name: "no clues", why: "decided" }
  }
}
