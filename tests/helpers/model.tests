// What SPEC.md and NOTES.md ask for, written slowly and plainly. It calls none of the package's
// functions.
import ../../wander { Cell, Clue, Options, Puzzle }

pub fn touch(a: Cell, b: Cell) -> Bool {
  (i128(a.x) - i128(b.x)).abs() + (i128(a.y) - i128(b.y)).abs() == 1
}

pub fn is_path_in(path: [Cell], region: [Cell]) -> Bool {
  path.size > 0
    and Set.of(path).size == path.size
    and Set.of(region).has_all(Set.of(path))
    and every at in 1..path.size { touch(path[at - 1], path[at]) }
}

pub fn is_route(path: [Cell], region: [Cell], options: Options) -> Bool {
  is_path_in(path, region)
    and path.size == Set.of(region).size
    and (options.start is none or options.start == path[0])
    and (options.end is none or options.end == path[path.size - 1])
    and options.links.all(
      ((a, b)) => path.find(a) is some(i) and path.find(b) is some(j) and (i - j).abs() == 1
    )
}

pub fn turns(path: [Cell]) -> Int {
  headings =
    List.filled_by(path.size - 1, at => (path[at + 1].x - path[at].x, path[at + 1].y - path[at].y))
  headings.chunks_by(heading => heading).size - min(headings.size, 1)
}

// Whether the plainest count of colors or of dead ends shows that there's no route.
pub fn is_plainly_impossible(region: [Cell], options: Options) -> Bool {
  dark = region.filter(cell => (cell.x + cell.y) % 2 == 0)
  light = region.filter(cell => (cell.x + cell.y) % 2 != 0)
  given = [options.start, options.end].filter_map(end => end)
  dead_ends = region.filter(cell => region.count(other => touch(cell, other)) == 1)

  (dark.size - light.size).abs() > 1
    or (dark.size > light.size and given.any(end => light.has(end)))
    or (dark.size < light.size and given.any(end => dark.has(end)))
    or (dark.size == light.size and given.size == 2 and dark.has(given[0]) == dark.has(given[1]))
    or Set.of(dead_ends + given).size > 2
}

// Whether there's any route, by trying every path.
pub fn has_route(region: [Cell], options: Options) -> Bool {
  region.any(first => {
    (options.start is none or options.start == first) and can_finish([first], region, options)
  })
}

fn can_finish(path: [Cell], region: [Cell], options: Options) -> Bool {
  if path.size == region.size { return is_route(path, region, options) }
  region.any(next => {
    touch(path[path.size - 1], next)
      and not path.has(next)
      and can_finish(path + [next], region, options)
  })
}

pub fn is_answer(path: [Cell], puzzle: Puzzle) -> Bool {
  is_route(path, puzzle.region, Options { links: puzzle.links })
    and puzzle.clues.all(clue => path.find(clue.cell).map(at => at + 1) == clue.number)
}

// All of a puzzle's answers, by trying every path.
pub fn answers(puzzle: Puzzle) -> List<List<Cell>> {
  answers_from([], Set.of(puzzle.region).keys(), puzzle)
}

fn answers_from(path: [Cell], unvisited: [Cell], puzzle: Puzzle) -> List<List<Cell>> {
  if unvisited.is_empty() {
    return if is_answer(path, puzzle) { [copy path] } else { [] }
  }

  unvisited
    .filter(next => path.is_empty() or touch(path[path.size - 1], next))
    .filter(next => puzzle.clues.all(clue => (clue.cell == next) == (clue.number == path.size + 1)))
    .flat_map(next => answers_from(path + [next], unvisited.filter(cell => cell != next), puzzle))
}

pub fn is_at_fault(clue: Clue, puzzle: Puzzle) -> Bool {
  not puzzle.region.has(clue.cell)
    or not (1 <= clue.number <= Set.of(puzzle.region).size)
    or puzzle.clues.any(other => (other.cell == clue.cell) != (other.number == clue.number))
}
