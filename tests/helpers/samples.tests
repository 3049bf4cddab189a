// Paths and puzzles for the tests of cutting, checking and setting.
import random { Rng }
import wander { Cell, Clue, Options, Path, Puzzle, rectangle }
import ./routes { clues_of, route_over, seeded_route, steps_of }

pub const snake_cells = [0, 1, 2, 5, 4, 3, 6, 7, 8].map(at => Cell(at % 3, at / 3))

pub fn clue(number: Int, x: Int, y: Int) -> Clue { Clue { cell: Cell(x, y), number } }

// Each clue is a place and a cell's number. Returns the cell that's given for each place, if any.
pub fn given_from(clues: [(Int, Int)], place_count: Size) -> List<Int?> {
  var given: List<Int?> = List.filled(place_count, none)
  for (place, cell) in clues { given[place] = cell }
  given
}

pub fn snake() -> Path {
  seeded_route(rectangle(3, 3), Options { start: Cell(0, 0), links: steps_of(snake_cells) })
}

// A route over a rectangle of up to 5 by 4, or a piece of one, which may have holes and corridors.
pub fn small_path(edit rng: Rng) -> Path {
  region = rectangle(5 - rng.below(3), 4 - rng.below(2))
  whole = route_over(region, edit rng, Options { reshaping_rounds: 20 })
  lost = rng.below(rng.between(1, region.size))
  if lost == 0 { whole } else { copy whole.cut([region.size - lost, lost])[0] }
}

// A puzzle that has some of a path's numbers and steps, and now and then some that aren't its own.
pub fn small_puzzle(edit rng: Rng) -> Puzzle {
  cells = copy small_path(edit rng).cells
  (clue_share, link_share) = (rng.float() * 0.4, rng.float() * 0.4 - 0.1)
  var clues = clues_of(cells).filter(_ => rng.float() < clue_share)

  var links = steps_of(cells).filter(_ => rng.float() < link_share)
  while rng.chance(0.3) {
    clues.push(clue(rng.between(0, cells.size + 1), rng.below(4), rng.below(4)))
  }

  while rng.chance(0.3) {
    from = cells[rng.below(cells.size)]
    links.push((from, Cell(from.x + rng.below(2), from.y + rng.below(2))))
  }

  if rng.chance(0.02) {
    links += steps_of([Cell(0, 0), Cell(1, 0), Cell(1, 1), Cell(0, 1), Cell(0, 0)])
  }

  Puzzle { region: cells, clues, links }
}
