import random
import wander { Cell, Clue, OffPath, Options, Path, Puzzle, PuzzleOptions, Setting }
import wander { BadBlank, TooBlank, check_puzzle, rectangle, set_puzzle }
import ./helpers/model
import ./helpers/routes { clues_of, puzzle_of, route_over, square_route, steps_of }
import ./helpers/samples { clue, snake, snake_cells }

fn set(path: Path, options: PuzzleOptions = PuzzleOptions {}, seed: Int = 0) -> Setting {
  var rng = random.new(seed)
  set_puzzle(path, edit rng, options)
}

fn has_only_answer(puzzle: Puzzle, path: Path) -> Bool { check_puzzle(puzzle) == :one_answer(path) }

const both_ends = PuzzleOptions { shown_cells: [Cell(0, 0), Cell(2, 2)] }

// The numbers that a puzzle shows, if it's finished.
fn finished_numbers(setting: Setting) -> List<Int>? {
  :finished(puzzle) = setting else return none
  puzzle.clues.map(each => each.number)
}

test "the snake with both ends shown needs one more clue, which may be any but the middle" {
  var seen = Set<Int>()
  for seed in 0..100 {
    some([1, number, 9]) = finished_numbers(set(snake(), both_ends, seed)) else panic("not three")
    seen.add(number)
  }

  expect seen == Set.of([2, 3, 4, 6, 7, 8])
}

test "a link can take the place of a clue" {
  options = PuzzleOptions { ..both_ends, links: [(Cell(0, 0), Cell(1, 0))] }
  expect finished_numbers(set(snake(), options, each(0..10))) is some([1, 9])
}

test "a count makes an easier puzzle, and the cells that have to be shown count toward it" {
  options = PuzzleOptions { ..both_ends, clue_count: 5 }
  expect finished_numbers(set(snake(), options, each(0..10))) is some([1, _, _, _, 9])
}

test "a puzzle has more clues than its count if it needs them" {
  options = PuzzleOptions { ..both_ends, clue_count: each(1, 2) }
  for seed in 0..100 {
    expect finished_numbers(set(snake(), options, seed)) is some([1, _, 9])
  }
}

test "clues are dropped only down to the count" {
  clue_count = each(14, 16, 20, 40, 80)
  setting = set(square_route(9, each(0..3)), PuzzleOptions { clue_count })
  expect setting is :finished(puzzle) and puzzle.clues.size == clue_count
}

test "a piece that's cut from a path is a region of its own" {
  piece = snake().cut([4, 5])[1]
  expect set(piece, PuzzleOptions { shown_cells: [Cell(1, 1)] }, each(0..10)) is :finished(puzzle)
    and puzzle.clues == [clue(1, 1, 1)]
}

test "a path of one cell needs no clue" {
  expect finished_numbers(set(snake().cut([1, 8])[0], seed: each(0..20))) is some([])
}

test "a partial path can be set" {
  var rng = random.new(each(0..5))
  expect wander.grow(rectangle(9, 9), edit rng, Options { effort: 40 }) is :incomplete(path)
    and set(path) is :finished(puzzle)
    and has_only_answer(puzzle, path)
}

test "nearly every 9 by 9 puzzle is finished, with one answer and no clue to spare" {
  set_time_limit(120s)
  var finished = 0
  for seed in 0..100 {
    route = square_route(9, seed)
    :finished(puzzle) = set(route, seed: seed) else continue
    finished += 1
    expect has_only_answer(puzzle, route)
    for spare in puzzle.clues {
      fewer = without(spare, puzzle)
      expect check_puzzle(fewer) is :several_answers(a, b)
        and a != b
        and model.is_answer(a.cells, fewer)
        and model.is_answer(b.cells, fewer)
    }
  }

  expect finished >= 95
}

test "a count above the path's length shows every number, and needs no effort" {
  options = PuzzleOptions {
    ..both_ends,
    clue_count: each(9, 20),
    effort: each(none, some(Size(0))),
  }

  expect set(snake(), options) is :finished(puzzle) and puzzle.clues == clues_of(snake_cells)
}

test "a puzzle's region is in reading order, and its links are as they were given" {
  links = [(Cell(1, 1), Cell(2, 1)), (Cell(0, 0), Cell(1, 0))]
  puzzle = puzzle_of(set(snake(), PuzzleOptions { links }))
  expect puzzle.region == rectangle(3, 3) and puzzle.links == links
}

test "a cell or a link that's off the path is refused, and cells come first" {
  piece = snake().cut([4, 5])[1]
  (cell, a, b) = (Cell(0, 0), Cell(1, 1), Cell(1, 2))
  shown_cells = [a, cell, Cell(9, 9)]
  expect set(piece, PuzzleOptions { shown_cells, effort: 0 }) fails OffPath.cell(cell)
  expect set(piece, PuzzleOptions { shown_cells, links: [(a, b)] }) fails OffPath.cell(cell)

  (from, to) = each((a, b), (b, a), (a, a), (a, Cell(2, 1)), (a, Cell(0, 2)))
  expect set(piece, PuzzleOptions {
    links: [(a, Cell(0, 1)), (from, to), (b, b)],
    effort: 0,
  }) fails OffPath.link(from, to)
}

test "what's off the path is put into words" {
  expect "{OffPath.cell(Cell(1, 2))}" == "(1, 2) can't be shown, since it isn't on the path"
  expect "{OffPath.link(Cell(1, 2), Cell(3, 4))}"
    == "the link from (1, 2) to (3, 4) can't be shown, since it isn't a step of the path"
}

test "whatever the effort, the route is the only answer" {
  route = square_route(9, each(0..5))
  effort = each(0, 1000, 2000, 3000, 100_000)
  setting = set(route, PuzzleOptions { effort })
  expect has_only_answer(puzzle_of(setting), route)
  if effort == 0 {
    expect setting is :unfinished(puzzle) and puzzle.clues.size == 81
  }
}

test "the same seed gives the same puzzle, and others give different ones" {
  route = square_route(9, 0)
  expect set(route, seed: 3) == set(route, seed: 3)
  expect Set.of(List.filled_by(10, seed => copy puzzle_of(set(route, seed: seed)).clues)).size >= 5
}

fn random_options(path: Path, edit rng: random.Rng) -> PuzzleOptions {
  (cell_share, link_share) = (rng.float() * 0.4 - 0.2, rng.float() * 0.6 - 0.3)
  PuzzleOptions {
    shown_cells: (path.cells + path.cells).filter(_ => rng.float() < cell_share),
    links: (steps_of(path.cells) + steps_of(path.cells.reversed())).filter(
      _ => rng.float() < link_share
    ),
    clue_count: if rng.chance(0.5) { 0 } else { rng.below(rng.between(1, 25)) },
    effort: if rng.chance(0.5) { none } else { rng.below(rng.between(1, 3000)) },
  }
}

// Compares a setting with a search of every path.
fn expect_right(setting: Setting, path: Path, options: PuzzleOptions) {
  puzzle = puzzle_of(setting)
  count = min(options.clue_count, fullest_puzzle(path, options).clues.size)

  expect model.answers(puzzle) == [path.cells]
  expect every at in 1..puzzle.clues.size { puzzle.clues[at - 1].number < puzzle.clues[at].number }

  expect options.shown_cells.all(cell => puzzle.clues.any(each => each.cell == cell))
  expect not puzzle.clues.any(each => options.blank_cells.has(each.cell))
  expect puzzle.clues.size >= count
  expect setting is :finished(_) or options.effort is not none
  if setting is :finished(_) and puzzle.clues.size > count {
    for spare in puzzle.clues.filter(each => not options.shown_cells.has(each.cell)) {
      expect model.answers(without(spare, puzzle)).size > 1
    }
  }
}

// The puzzle that shows every number that isn't blank.
fn fullest_puzzle(path: Path, options: PuzzleOptions) -> Puzzle {
  clues = clues_of(path.cells).filter(each => not options.blank_cells.has(each.cell))

  Puzzle { region: path.cells, clues, links: options.links }
}

test "by a search of every path, a small puzzle has one answer, and if finished no clue to spare" {
  var rng = random.new(each(0..4))
  for seed in 0..500 {
    path = samples.small_path(edit rng)
    options = random_options(path, edit rng)
    expect_right(set(path, options, seed), path, options)
  }
}

fn without(spare: Clue, puzzle: Puzzle) -> Puzzle {
  Puzzle { ..puzzle, clues: puzzle.clues.filter(each => each != spare) }
}

test "the default effort for setting is 20 million, and 100 for each cell" {
  expect wander.default_setting_effort(1000) == 20_100_000
  expect wander.default_setting_effort(Size.largest()) == Size.largest()
}

test "the README's second example is the puzzle that it shows" {
  var rng = random.new(7)
  route = route_over(rectangle(6, 6), edit rng)
  ends = PuzzleOptions { shown_cells: [route.start(), route.end()] }
  options = each(ends, PuzzleOptions { ..ends, blank_cells: [] })
  expect set_puzzle(route, edit rng, options) is :finished(puzzle)
    and puzzle.clues == [clue(1, 0, 5), clue(19, 2, 1), clue(24, 5, 3), clue(36, 5, 5)]
}

// Sums up the puzzles that ten seeds give, and the random number that comes after each.
fn fingerprint(side: Size, clue_count: Size, effort: Size?) -> Int {
  var numbers = List<Int>()
  for seed in 0..10 {
    var rng = random.new(seed)
    route = route_over(rectangle(side, side), edit rng)
    options = PuzzleOptions { ..random_options(route, edit rng), clue_count, effort }
    setting = set_puzzle(route, edit rng, options)
    numbers += puzzle_of(setting).clues.map(each => each.number)
    numbers += [Int(setting is :finished(_)), rng.below(1000)]
  }

  var sum = 0
  for number in numbers { sum = (sum * 1009 + number) % 1_000_000_007 }
  sum
}

// These were recorded before any cell could be kept blank, and mustn't change.
test fingerprint {
  3, 0, none     => 56_846_080
  9, 0, none     => 959_838_972
  9, 30, none    => 419_249_403
  9, 100, none   => 279_274_432
  9, 0, 0        => 944_787_101
  9, 0, 1000     => 972_991_284
  9, 20, 3000    => 431_201_607
  9, 0, 50_000   => 231_697_443
  30, 0, 500_000 => 119_528_223
}

test "blank cells stay in the region, and the clues go elsewhere" {
  blank_cells = [Cell(1, 0), Cell(2, 0), Cell(2, 1), Cell(0, 1), Cell(0, 2)]
  setting = set(snake(), PuzzleOptions { ..both_ends, blank_cells }, each(0..20))
  expect finished_numbers(setting) is some([1, 8, 9])
  expect puzzle_of(setting).region == rectangle(3, 3)
}

test "a count above the cells that aren't blank shows all of those, and needs no effort" {
  options = PuzzleOptions {
    blank_cells: List.filled(each(1, 2), Cell(1, 1)),
    clue_count: each(8, 9, 20),
    effort: each(none, some(Size(0))),
  }

  expect finished_numbers(set(snake(), options)) is some([1, 2, 3, 4, 6, 7, 8, 9])
}

test "a count is made up from the cells that aren't blank" {
  options = PuzzleOptions { ..both_ends, blank_cells: [Cell(1, 1)], clue_count: 5 }
  expect finished_numbers(set(snake(), options, each(0..20))) is some([1, a, b, c, 9])
    and not [a, b, c].has(5)
}

test "a link that's shown may touch a blank cell" {
  links = [(Cell(0, 0), Cell(1, 0))]
  options = PuzzleOptions { ..both_ends, links, blank_cells: [Cell(1, 0), Cell(1, 1)] }
  setting = set(snake(), options, each(0..20))
  expect finished_numbers(setting) is some([1, 9]) and puzzle_of(setting).links == links
}

test "a piece can be set with every cell blank but one" {
  piece = snake().cut([4, 5])[1]
  expect set(piece, PuzzleOptions { blank_cells: copy piece.cells[1..] }, each(0..20))
      is :finished(puzzle)
    and puzzle.clues == [clue(1, 1, 1)]

  expect set(piece, PuzzleOptions { blank_cells: [Cell(0, 0)] }) fails BadBlank.off_path(Cell(0, 0))
}

test "the first blank cell that's off the path or also shown is refused, with no effort" {
  (shown, off) = (Cell(0, 0), Cell(3, 0))
  plain = PuzzleOptions { effort: each(none, some(Size(0))) }
  expect set(snake(), PuzzleOptions { ..plain, blank_cells: [off] }) fails BadBlank.off_path(off)

  options = PuzzleOptions { ..plain, shown_cells: [shown] }
  expect set(snake(), PuzzleOptions {
    ..options,
    blank_cells: [shown, off],
  }) fails BadBlank.also_shown(shown)

  expect set(snake(), PuzzleOptions {
    ..options,
    blank_cells: [off, shown],
  }) fails BadBlank.off_path(off)
}

test "cells and links to show are refused before blank cells" {
  options = PuzzleOptions { blank_cells: [Cell(3, 0)] }
  (cell, a, b) = (Cell(5, 5), Cell(0, 0), Cell(0, 1))
  expect set(snake(), PuzzleOptions { ..options, shown_cells: [cell] }) fails OffPath.cell(cell)
  expect set(snake(), PuzzleOptions { ..options, links: [(a, b)] }) fails OffPath.link(a, b)
}

test "blank cells that leave a second answer are refused with it, unless a link rules it out" {
  blank_cells = snake_cells.filter(cell => cell.x != cell.y)
  options = PuzzleOptions {
    blank_cells,
    clue_count: each(0, 20),
    effort: each(none, some(Size(0))),
  }

  expect set(snake(), options) fails TooBlank.second_answer(cell, other)
    and cell == Cell(1, 0)
    and other.cells == snake_cells.map(each => Cell(each.y, each.x))

  linked = PuzzleOptions { ..options, links: [(Cell(0, 0), Cell(1, 0))] }
  expect has_only_answer(puzzle_of(set(snake(), linked)), snake())
}

test "only a path of one cell can be all blank" {
  [one, rest] = snake().cut([1, 8]) else panic("there are two pieces")
  options = PuzzleOptions { blank_cells: one.cells, clue_count: 1 }
  expect finished_numbers(set(one, options)) is some([])
  expect set(rest, PuzzleOptions { blank_cells: rest.cells }) fails TooBlank.second_answer(_, _)
}

test "no puzzle is set if effort runs out before the blank cells are known to leave one answer" {
  route = square_route(9, 0)
  options = PuzzleOptions { blank_cells: copy route.cells[1..], effort: each(0, 1000) }
  expect set(route, options) fails TooBlank.undecided
}

test "what's wrong with blank cells is put into words" {
  cell = Cell(1, 2)
  expect "{BadBlank.off_path(cell)}" == "(1, 2) can't be kept blank, since it isn't on the path"
  expect "{BadBlank.also_shown(cell)}" == "(1, 2) can't be both shown and kept blank"
  expect "{TooBlank.second_answer(cell, snake())}"
    == "the blank cells leave a second answer, with another number at (1, 2), whatever is shown"
  expect "{TooBlank.undecided}"
    == "effort ran out before it was known whether the blank cells leave one answer"
}

test "by a search of every path, blank cells are refused only if no clues could leave one answer" {
  var rng = random.new(each(0..4)), set_count = 0, refused_count = 0
  for seed in 0..500 {
    path = samples.small_path(edit rng)
    (plain, share) = (random_options(path, edit rng), rng.float())
    blank_cells = path.cells.filter(cell => rng.float() < share and not plain.shown_cells.has(cell))
    options = PuzzleOptions { ..plain, blank_cells }
    setting = set(path, options, seed) catch TooBlank(why) {
      if why is :second_answer(cell, other) {
        expect model.is_answer(other.cells, fullest_puzzle(path, options))
        expect blank_cells.has(cell) and other.cells.find(cell) != path.cells.find(cell)
        refused_count += 1
      } else {
        expect options.effort is not none
      }

      continue
    }

    expect_right(setting, path, options)
    set_count += 1
  }

  expect set_count >= 300 and refused_count >= 30
}

fn row(y: Int, width: Size) -> List<Cell> { List.filled_by(width, x => Cell(x, y)) }

test "nearly every 9 by 9 puzzle with a blank middle row is finished, and none has a clue there" {
  set_time_limit(120s)
  var finished = 0
  for seed in 0..100 {
    var rng = random.new(seed)
    route = route_over(rectangle(9, 9), edit rng)
    setting = set_puzzle(route, edit rng, PuzzleOptions { blank_cells: row(4, 9) })
    finished += Int(setting is :finished(_))
    expect puzzle_of(setting).clues.all(each => each.cell.y != 4)
    expect has_only_answer(puzzle_of(setting), route)
  }

  expect finished >= 90
}

test "whatever the effort, a blank row gets no clue, and the route is the only answer" {
  route = square_route(9, each(0..5))
  effort = each(0, 100, 1000, 2000, 3000, 100_000)
  puzzle = puzzle_of(set(route, PuzzleOptions { blank_cells: row(4, 9), effort }))
  expect puzzle.clues.all(each => each.cell.y != 4) and has_only_answer(puzzle, route)
  if effort == 0 { expect puzzle.clues.size == 72 }
}

test "neither the order of the blank cells nor any repeats change the puzzle" {
  seed = each(0..5)
  (route, blank_cells) = (square_route(7, seed), row(3, 7))
  var jumbled = blank_cells + blank_cells[2..], rng = random.new(seed)
  rng.shuffle(edit jumbled)
  options = PuzzleOptions { blank_cells, clue_count: each(0, 20, 45) }
  expect set(route, options) == set(route, PuzzleOptions { ..options, blank_cells: jumbled })
}
