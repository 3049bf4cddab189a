import wander { BadClue, Cell, Clue, ColorCounts, Puzzle, Refusal, check_puzzle, rectangle }

fn clue(number: Int, x: Int, y: Int) -> Clue { Clue { cell: Cell(x, y), number } }

fn square(clues: [Clue], links: [(Cell, Cell)] = []) -> Puzzle {
  Puzzle { region: rectangle(3, 3), clues, links }
}

const snake = [(0, 0), (1, 0), (2, 0), (2, 1), (1, 1), (0, 1), (0, 2), (1, 2), (2, 2)].map(
  ((x, y)) => Cell(x, y)
)

const corners = [clue(1, 0, 0), clue(9, 2, 2)]

test "opposite corners of the square leave the snake and its mirror image" {
  expect check_puzzle(square(corners)) is :several_answers(a, b)
    and Set.of([a.cells, b.cells]) == Set.of([snake, snake.map(cell => Cell(cell.y, cell.x))])
}

test "one more clue, or a link, leaves just the snake" {
  puzzle = each(square(corners + [clue(3, 2, 0)]), square(corners, [(Cell(1, 0), Cell(0, 0))]))
  expect check_puzzle(puzzle) is :one_answer(route) and route.cells == snake and route.turns == 4
}

test "a puzzle can have no answer, and not be refused" {
  expect check_puzzle(square(corners + [clue(3, 1, 1)])) == :no_answer
  expect check_puzzle(Puzzle { region: rectangle(6, 3), clues: [clue(1, 1, 0), clue(18, 4, 0)] })
    == :no_answer
}

test "a route and its reverse are different answers, unless it has one cell" {
  expect check_puzzle(Puzzle { region: rectangle(1, 1) }) is :one_answer(_)
  expect check_puzzle(Puzzle { region: rectangle(1, 1), clues: [clue(1, 0, 0)] }) is :one_answer(_)
  expect check_puzzle(Puzzle { region: rectangle(2, 1) }) is :several_answers(a, b)
    and a.cells == b.cells.reversed()
}

test "a 9 by 9 square with one clue has several answers, which take some effort to find" {
  puzzle = Puzzle { region: rectangle(9, 9), clues: [clue(1, 0, 0)] }
  expect check_puzzle(puzzle) is :several_answers(a, b) and a != b
  expect check_puzzle(puzzle, effort: 0) == :undecided
}

// What a check fails with when it has no effort, as a sentence.
fn reason(puzzle: Puzzle) -> Text {
  _ = check_puzzle(puzzle, effort: 0) catch refused { return "{refused}" }
  "not refused"
}

test "a bad clue is refused, and named" {
  expect check_puzzle(square([clue(2, 3, 0)]), 0) fails BadClue.outside_region(clue(2, 3, 0))
  bad = clue(each(0, 10, Int.min_value(), Int.max_value()), 0, 0)
  expect check_puzzle(square([bad]), 0) fails BadClue.out_of_range(bad)

  (one, three) = (clue(1, 0, 0), clue(3, 0, 0))
  expect check_puzzle(square([three, one]), 0) fails BadClue.two_numbers(one, three)

  (corner, middle) = (clue(5, 0, 0), clue(5, 1, 1))
  expect check_puzzle(square([middle, corner]), 0) fails BadClue.two_cells(corner, middle)
}

test "each bad clue is put into words" {
  expect reason(square([clue(2, 3, 0)])) == "the clue 2 at (3, 0) isn't in the region"
  expect reason(square([clue(10, 0, 0)]))
    == "the clue 10 at (0, 0) isn't a number from 1 to the count of cells"
  expect reason(square([clue(1, 0, 0), clue(3, 0, 0)]))
    == "the clues 1 at (0, 0) and 3 at (0, 0) give one cell two numbers"
  expect reason(square([clue(5, 0, 0), clue(5, 1, 1)]))
    == "the clues 5 at (0, 0) and 5 at (1, 1) give one number two cells"
}

test "repeats in the region don't count as cells" {
  puzzle = Puzzle { region: rectangle(3, 3) + rectangle(3, 3), clues: [clue(10, 0, 0)] }
  expect check_puzzle(puzzle) fails BadClue.out_of_range(_)
}

test "what growing would refuse is refused too, but after a bad clue" {
  counts = ColorCounts { dark: 5, light: 4, start: Cell(1, 0), end: none }
  expect check_puzzle(square([clue(1, 1, 0)]), 0) fails Refusal.checkerboard(counts)
  expect check_puzzle(square([clue(1, 1, 0), clue(10, 0, 0)]), 0) fails BadClue.out_of_range(
    clue(10, 0, 0)
  )

  ladder = Puzzle { region: rectangle(6, 2), clues: [clue(1, 2, 0), clue(12, 2, 1)] }
  expect check_puzzle(ladder, 0) fails Refusal.cut_off_by_ends(_, _)

  expect check_puzzle(Puzzle { region: [] }, 0) fails Refusal.no_cells
  expect check_puzzle(Puzzle { region: [], clues: corners }, 0) fails BadClue.outside_region(_)
}

test "the default effort for checking is 80 million, and 400 for each cell" {
  expect wander.default_checking_effort(1000) == 80_400_000
  expect wander.default_checking_effort(Size.largest()) == Size.largest()
}
