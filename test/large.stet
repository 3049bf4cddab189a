// Grows routes over large regions of awkward shapes, with the default effort, and times them.
import random
import wander { Cell, Options }

const side = 200

data WrongOutcome { name: Text }

fn run(name: Str, region: [Cell], options: Options, is_possible: Bool = true) {
  var rng = random.new(1)
  began = Clock.monotonic()
  outcome = wander.grow(region, edit rng, options)
  Console.print("{name}: {region.size} cells in {(Clock.monotonic() - began).ms()} ms")
  if (outcome is :complete(_)) != is_possible { fail WrongOutcome { name } }
}

fn run_refused(name: Str, region: [Cell], words: Str, options: Options = Options {}) {
  var rng = random.new(1)
  began = Clock.monotonic()
  _ = wander.grow(region, edit rng, options) catch refusal {
    Console.print("{name}: refused {region.size} cells in {(Clock.monotonic() - began).ms()} ms")
    if "{refusal}".starts_with(words) { return }
    fail WrongOutcome { name }
  }

  fail WrongOutcome { name }
}

fn main() {
  size = side * side
  square = wander.rectangle(side, side)
  middle = Cell(side / 2, side / 2 - 1)

  run("square", square, Options {})
  run("square with ends, twisty", square, Options {
    start: Cell(0, 0),
    end: middle,
    twistiness: 100,
  })

  run("corridor", wander.rectangle(size, 1), Options {})
  run("ladder", wander.rectangle(size / 2, 2), Options {})

  // Each block of 2 by 2 is a part of its own.
  rooms = wander.rectangle(size / 5 * 3, 2).filter(cell => cell.y == 0 or cell.x % 3 != 2)
  run("row of rooms", rooms, Options {})

  // Pillars of 2 by 2 leave aisles that are two cells wide.
  run("pillars", square.filter(cell => cell.x % 4 < 2 or cell.y % 4 < 2), Options {})

  // A step through the corner would close these links into a loop. No rule notices that, so all of
  // the effort is spent.
  links: List<(Cell, Cell)> = [(Cell(1, 0), Cell(1, 1)), (Cell(1, 1), Cell(0, 1))]
  run("no route", square, Options { start: Cell(side - 1, side - 1), end: middle, links }, false)

  // Each tooth is a dead end, and they're dark and light by turns.
  comb = wander.rectangle(size / 4 * 3, 2).filter(cell => cell.y == 0 or cell.x % 3 == 0)
  run_refused("comb", comb, "the route has too few free ends")

  // Halfway along is one block of 2 by 2, whose doorways are at opposite corners.
  half = wander.rectangle(size / 2, 1)
  bend = half + half.map(cell => Cell(cell.x + size / 2 - 2, 1))
  run_refused("corridor with a bend", bend, "no path from")

  across = Options { start: Cell(size / 4, 0), end: Cell(size / 4, 1) }
  run_refused("ends across a ladder", wander.rectangle(size / 2, 2), "the given ends cut", across)

  // Each end is between two corners.
  beside = Options { start: Cell(1, 0), end: Cell(1, size / 4 - 1) }
  run_refused("ends beside corners", wander.rectangle(3, size / 4), "the given ends leave", beside)
}
