import random
import wander { BadClue, Cell, Clue, ColorCounts, Options, Puzzle, Refusal, Verdict }
import wander { check_puzzle, rectangle }
import ./helpers/model
import ./helpers/routes { steps_of }
import ./helpers/samples { clue, snake_cells }

fn square(clues: [Clue], links: [(Cell, Cell)] = []) -> Puzzle {
  Puzzle { region: rectangle(3, 3), clues, links }
}

const corners = [clue(1, 0, 0), clue(9, 2, 2)]

test "opposite corners of the square leave the snake and its mirror image" {
  expect check_puzzle(square(corners)) is :several_answers(a, b)
    and Set.of([a.cells, b.cells])
      == Set.of([snake_cells, snake_cells.map(cell => Cell(cell.y, cell.x))])
}

test "one more clue, or a link, leaves just the snake" {
  puzzle = each(square(corners + [clue(3, 2, 0)]), square(corners, [(Cell(1, 0), Cell(0, 0))]))
  expect check_puzzle(puzzle) is :one_answer(route)
    and route.cells == snake_cells
    and route.turns == 4
}

test "a puzzle can have no answer, and not be refused" {
  expect check_puzzle(square(corners + [clue(3, 1, 1)])) == :no_answer
  expect check_puzzle(Puzzle { region: rectangle(6, 3), clues: [clue(1, 1, 0), clue(18, 4, 0)] })
    == :no_answer
}

test "a route and its reverse are different answers, unless it has one cell" {
  expect check_puzzle(Puzzle { region: rectangle(1, 1) }) is :one_answer(_)
  expect check_puzzle(Puzzle { region: rectangle(1, 1), clues: [clue(1, 0, 0)] }) is :one_answer(_)
  expect check_puzzle(Puzzle { region: rectangle(2, 1) }) is :several_answers(a, b)
    and a.cells == b.cells.reversed()
}

test "a 9 by 9 square with one clue has several answers, which take some effort to find" {
  puzzle = Puzzle { region: rectangle(9, 9), clues: [clue(1, 0, 0)] }
  expect check_puzzle(puzzle) is :several_answers(a, b) and a != b
  expect check_puzzle(puzzle, effort: 0) == :undecided
}

// What a check fails with when it has no effort, as a sentence.
fn reason(puzzle: Puzzle) -> Text {
  _ = check_puzzle(puzzle, effort: 0) catch refused { return "{refused}" }
  "not refused"
}

test "a bad clue is refused, and named" {
  expect check_puzzle(square([clue(2, 3, 0)]), 0) fails BadClue.outside_region(clue(2, 3, 0))
  bad = clue(each(0, 10, Int.min_value(), Int.max_value()), 0, 0)
  expect check_puzzle(square([bad]), 0) fails BadClue.out_of_range(bad)

  (one, three) = (clue(1, 0, 0), clue(3, 0, 0))
  expect check_puzzle(square([three, one]), 0) fails BadClue.two_numbers(one, three)

  (corner, middle) = (clue(5, 0, 0), clue(5, 1, 1))
  expect check_puzzle(square([middle, corner]), 0) fails BadClue.two_cells(corner, middle)
}

test "each bad clue is put into words" {
  expect reason(square([clue(2, 3, 0)])) == "the clue 2 at (3, 0) isn't in the region"
  expect reason(square([clue(10, 0, 0)]))
    == "the clue 10 at (0, 0) isn't a number from 1 to the count of cells"
  expect reason(square([clue(1, 0, 0), clue(3, 0, 0)]))
    == "the clues 1 at (0, 0) and 3 at (0, 0) give one cell two numbers"
  expect reason(square([clue(5, 0, 0), clue(5, 1, 1)]))
    == "the clues 5 at (0, 0) and 5 at (1, 1) give one number two cells"
}

test "the first bad clue is named, by number and then in reading order" {
  expect check_puzzle(square([clue(5, 3, 0), clue(0, 1, 1)]), 0) fails BadClue.out_of_range(
    clue(0, 1, 1)
  )
  expect check_puzzle(square([clue(10, 0, 0), clue(5, 3, 0)]), 0) fails BadClue.outside_region(
    clue(5, 3, 0)
  )
  expect check_puzzle(square([clue(2, 0, 3), clue(2, 3, 0)]), 0) fails BadClue.outside_region(
    clue(2, 3, 0)
  )
  expect reason(square([clue(5, 0, 1), clue(5, 1, 1), clue(5, 2, 0)]))
    == "the clues 5 at (2, 0) and 5 at (0, 1) give one number two cells"
}

test "a check takes links in reading order, so it may name another one than growing does" {
  links = steps_of([Cell(0, 0), Cell(1, 0), Cell(1, 1), Cell(0, 1), Cell(0, 0)])
  var rng = random.new(0)
  expect wander.grow(rectangle(4, 4), edit rng, Options { links }) fails Refusal(why)
    and "{why}" == "the link from (0, 1) to (0, 0) closes a loop"
  expect reason(Puzzle { region: rectangle(4, 4), links })
    == "the link from (0, 1) to (1, 1) closes a loop"
}

test "repeats in the region don't count as cells" {
  puzzle = Puzzle { region: rectangle(3, 3) + rectangle(3, 3), clues: [clue(10, 0, 0)] }
  expect check_puzzle(puzzle) fails BadClue.out_of_range(_)
}

test "what growing would refuse is refused too, but after a bad clue" {
  counts = ColorCounts { dark: 5, light: 4, start: Cell(1, 0), end: none }
  expect check_puzzle(square([clue(1, 1, 0)]), 0) fails Refusal.checkerboard(counts)
  expect check_puzzle(square([clue(1, 1, 0), clue(10, 0, 0)]), 0) fails BadClue.out_of_range(
    clue(10, 0, 0)
  )

  ladder = Puzzle { region: rectangle(6, 2), clues: [clue(1, 2, 0), clue(12, 2, 1)] }
  expect check_puzzle(ladder, 0) fails Refusal.cut_off_by_ends(_, _)

  expect check_puzzle(Puzzle { region: [] }, 0) fails Refusal.no_cells
  expect check_puzzle(Puzzle { region: [], clues: corners }, 0) fails BadClue.outside_region(_)
}

test "the default effort for checking is 80 million, and 200 for each cell" {
  expect wander.default_checking_effort(1000) == 80_200_000
  expect wander.default_checking_effort(Size.largest()) == Size.largest()
}

// Expects whatever a verdict says to be true of a puzzle that has just these answers.
fn expect_true(verdict: Verdict, answers: [List<Cell>]) {
  match verdict {
    :no_answer => expect answers.is_empty()
    :one_answer(route) => expect answers == [route.cells]
    :several_answers(a, b) => expect a != b and answers.has(a.cells) and answers.has(b.cells)
    :undecided => {}
  }
}

test "a check agrees with a search of every path, or with little effort may be undecided" {
  var rng = random.new(each(0..4)), counts = [0; 3]
  for _ in 0..750 {
    puzzle = samples.small_puzzle(edit rng)
    answers = model.answers(puzzle)
    verdict = check_puzzle(puzzle) catch _ {
      expect answers.is_empty()
      continue
    }

    expect verdict != :undecided
    expect_true(verdict, answers)
    expect_true(check_puzzle(puzzle, rng.below(1000)), answers)
    counts[min(answers.size, 2)] += 1
  }

  expect counts.all(count => count >= 20)
}

test "every pair of clues on a rectangle of 4 by 3 gets the right verdict" {
  region = rectangle(4, 3)
  routes = model.answers(Puzzle { region })
  clues = region.flat_map(cell => List.filled_by(12, at => Clue { cell, number: at + 1 }))
  for at, a in clues {
    for b in clues[at..] {
      answers = routes.filter(path => path[a.number - 1] == a.cell and path[b.number - 1] == b.cell)
      verdict = check_puzzle(Puzzle { region, clues: [a, b] }) catch _ { Verdict.no_answer }
      expect verdict != :undecided
      expect_true(verdict, answers)
    }
  }
}

fn is_true_of(bad: BadClue, puzzle: Puzzle) -> Bool {
  match bad {
    :outside_region(named) => puzzle.clues.has(named) and not puzzle.region.has(named.cell)
    :out_of_range(named) =>
      puzzle.clues.has(named) and not (1 <= named.number <= puzzle.region.size)
    :two_numbers(a, b) =>
      puzzle.clues.has(a) and puzzle.clues.has(b) and a != b and a.cell == b.cell
    :two_cells(a, b) =>
      puzzle.clues.has(a) and puzzle.clues.has(b) and a != b and a.number == b.number
  }
}

// What growing a route for a puzzle's ends and links fails with, as a sentence.
fn reason_for_growing(puzzle: Puzzle) -> Text {
  var rng = random.new(0)
  _ = wander.grow(puzzle.region, edit rng, Options {
    start: puzzle.clues.first_where(each => each.number == 1)?.cell,
    end: puzzle.clues.first_where(each => each.number == puzzle.region.size)?.cell,
    links: puzzle.links
      .map(((a, b)) => if a.y < b.y or (a.y == b.y and a.x < b.x) { (a, b) } else { (b, a) })
      .sorted_by(((a, b)) => (a.y, a.x, b.y, b.x)),
    effort: 0,
  }) catch refused {
    return "{refused}"
  }

  "not refused"
}

test "a puzzle is refused for a clue that's at fault, or else just as growing would be" {
  var rng = random.new(0), reasons = Set<Text>()
  for _ in 0..5000 {
    var puzzle = samples.small_puzzle(edit rng)
    if rng.chance(0.2) { _ = puzzle.region.remove(rng.below(puzzle.region.size)) }
    if puzzle.clues.any(each => model.is_at_fault(each, puzzle)) {
      expect check_puzzle(puzzle, 0) fails BadClue(bad) and is_true_of(bad, puzzle)
    } else {
      expect reason(puzzle) == reason_for_growing(puzzle)
      reasons.add(reason(puzzle))
    }
  }

  kinds = ["no way", "neighbors", "more links", "loop", "checkerboard", "free ends", "given ends"]
  expect kinds.filter(words => not reasons.any(text => text.contains(words))) == []
}

// The same items in another order, with some of them repeated.
fn jumbled<T: Copy + Owned>(items: [T], edit rng: random.Rng) -> List<T> {
  var more = items + items.filter(_ => rng.chance(0.3))
  rng.shuffle(edit more)
  more
}

test "the order of cells, clues and links changes nothing, and nor do repeats" {
  var rng = random.new(0)
  for _ in 0..2000 {
    puzzle = samples.small_puzzle(edit rng)
    same = Puzzle {
      region: jumbled(puzzle.region, edit rng),
      clues: jumbled(puzzle.clues, edit rng),
      links: jumbled(puzzle.links, edit rng)
        .map(((a, b)) => if rng.chance(0.5) { (a, b) } else { (b, a) }),
    }

    expect reason(same) == reason(puzzle)
    if reason(puzzle) == "not refused" {
      effort = if rng.chance(0.5) { rng.below(1000) } else { 1_000_000 }
      expect check_puzzle(same, effort) == check_puzzle(puzzle, effort)
    }
  }
}

test "a region may lie anywhere on the grid" {
  (left, top) = (Int.max_value() - 2, Int.min_value())
  region = rectangle(3, 3).map(cell => Cell(left + cell.x, top + cell.y))
  clues = [clue(1, left, top), clue(3, left + 2, top), clue(9, left + 2, top + 2)]
  expect check_puzzle(Puzzle { region, clues }) is :one_answer(_)
}
