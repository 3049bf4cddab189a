import system { FakeLog, FakeStdout }

test "the demo draws its puzzles, a refusal and a partial path" {
  var stdout = FakeStdout.new()
  code = with Console = edit stdout, Log = FakeLog.new() { main() }
  expect code == 0

  printed = stdout.out.utf8_lossy()
  expect printed.contains("A labyrinth with twistiness 40 has 42 turns")
  expect printed.contains("One answer")
  expect printed.contains("Fill in a trail from 1 to 49")
  expect printed.contains("Corner to corner is refused: no path from (0, 0) to (3, 3)")
  expect printed.contains("Too little effort covers only")
}

test "a path is drawn as a line between two letters" {
  var rng = random.new(0)
  options = Options { start: Cell(0, 0), end: Cell(0, 1) }
  expect wander.grow(wander.rectangle(3, 2), edit rng, options) is :complete(route)
    and draw([route]) == "A───╮\nA───╯"
}

test "a puzzle is drawn as a grid of its clues" {
  clues = [wander.Clue { cell: Cell(1, 0), number: 4 }]
  expect grid(Puzzle { region: wander.rectangle(2, 2), clues }, 2) == "  ·  4\n  ·  ·"
}
