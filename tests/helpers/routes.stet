// Routes for the tests, scripts and benchmarks, and the links and puzzles that they make of them.
import random { Rng }
import wander { Cell, Clue, Options, Path, Puzzle, Setting, rectangle }

pub data Request { region: List<Cell>, options: Options = Options {} }

// Grows a route, and panics unless it's complete.
pub fn route_over(region: [Cell], edit rng: Rng, options: Options = Options {}) -> Path {
  :complete(route) = wander.grow(region, edit rng, options) else panic("the route is incomplete")
  route
}

// The same, with random numbers of its own.
pub fn seeded_route(region: [Cell], options: Options = Options {}, seed: Int = 0) -> Path {
  var rng = random.new(seed)
  route_over(region, edit rng, options)
}

pub fn square_route(side: Size, seed: Int) -> Path {
  seeded_route(rectangle(side, side), seed: seed)
}

// The links from each cell to the next.
pub fn steps_of(cells: [Cell]) -> List<(Cell, Cell)> {
  List.filled_by(cells.size - 1, at => (cells[at], cells[at + 1]))
}

// Some of a route's steps, picked at random.
pub fn some_steps(route: [Cell], count: Size, edit rng: Rng) -> List<(Cell, Cell)> {
  var steps = steps_of(route)
  rng.shuffle(edit steps)
  steps.truncate(count)
  steps
}

// A clue for each cell of a route, in order.
pub fn clues_of(route: [Cell]) -> List<Clue> {
  List.filled_by(route.size, at => Clue { cell: route[at], number: at + 1 })
}

pub fn puzzle_of(setting: Setting) -> Puzzle {
  match setting {
    :finished(puzzle) | :unfinished(puzzle) => puzzle
  }
}
